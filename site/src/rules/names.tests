// Spaces, joiners, marks of direction and fillers, none of which puts any ink on the page.
const unseen: List<Text> = [
  " ",
  "\t",
  "\u{A0}",
  "\u{AD}",
  "\u{200B}",
  "\u{200D}",
  "\u{200F}",
  "\u{2060}",
  "\u{3000}",
  "\u{3164}",
  "\u{FE0F}",
  "\u{FEFF}",
]

test "a name is blank exactly when nothing in it can be seen" (before: List<u8>, after: List<u8>) {
  seen = each("", "A", "鳳", "🔥", "?")
  name = padding(before) + seen + padding(after)
  names = Names { bird: name, keeper: name, cat: name }
  for lesson in [Lesson.own_name, :your_name, :cat] {
    expect names.lacks_one_for(lesson) == seen.is_empty()
  }
}

fn padding(choices: [u8]) -> Text {
  choices.map(choice => unseen[Int(choice) % unseen.size]).join("")
}
