// Spaces, controls, joiners, marks of direction and fillers, none of which puts any ink on the
// page.
const unseen: List<Text> = [
  " ",
  "\t",
  "\u{7}",
  "\u{9F}",
  "\u{A0}",
  "\u{AD}",
  "\u{200B}",
  "\u{200D}",
  "\u{200F}",
  "\u{2060}",
  "\u{2800}",
  "\u{3000}",
  "\u{3164}",
  "\u{FE0F}",
  "\u{FEFF}",
]

test "a name is blank exactly when nothing in it can be seen" (before: List<u8>, after: List<u8>) {
  seen = each("", "A", "鳳", "🔥", "?", "\u{2813}")
  name = padding(before) + seen + padding(after)
  names = Names { bird: name, keeper: name, cat: name }
  for lesson in [Lesson.own_name, :your_name, :cat] {
    expect names.lacks_one_for(lesson) == seen.is_empty()
  }
}

fn padding(choices: [u8]) -> Text {
  choices.map(choice => unseen[Int(choice) % unseen.size]).join("")
}

// Unicode's controls, white space and default ignorables, copied by hand, and the blank Braille
// cell.
table is_blank_code(code: u32) -> Bool {
  0x00..=0x1F or 0x7F..=0x9F => true
  0x20 or 0xA0 or 0x1680 or 0x2000..=0x200A or 0x2028 or 0x2029 or 0x202F or 0x205F or 0x3000 => true
  0xAD or 0x34F or 0x61C or 0x115F or 0x1160 or 0x17B4 or 0x17B5 or 0x180B..=0x180F => true
  0x200B..=0x200F or 0x202A..=0x202E or 0x2060..=0x206F or 0x3164 or 0xFE00..=0xFE0F => true
  0xFEFF or 0xFFA0 or 0xFFF0..=0xFFF8 or 0x1BCA0..=0x1BCA3 or 0x1D173..=0x1D17A => true
  0xE0000..=0xE0FFF          => true
  0x2800                     => true
  else                       => false
}

test "of all the characters that there are, just the listed ones make a blank name" {
  set_time_limit(120s)
  var misjudged = List<u32>()
  for code in 0..=u32(0x10FFFF) {
    character = Char.of(code) else continue
    names = Names { bird: "{character}" }
    if names.lacks_one_for(:own_name) != is_blank_code(code) { misjudged.push(code) }
  }

  expect misjudged == []
}
