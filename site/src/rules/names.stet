// What the keeper calls the bird, themselves and the cat. The bird can forget these, but the keeper
// doesn't.
import unicode
import ./lessons { Lesson }

const blank_braille_cell: Char = '\u{2800}'

pub data Names { bird: Text = "Ember", keeper: Text = "", cat: Text = "Biscuit" }

// Whether `lesson` teaches a name that has been left blank.
pub fn Names.lacks_one_for(self, lesson: Lesson) -> Bool {
  match lesson {
    :own_name => is_invisible(@bird)
    :your_name => is_invisible(@keeper)
    :cat => is_invisible(@cat)
    else => false
  }
}

fn is_invisible(name: Str) -> Bool { unicode.trim_where(name, is_blank).is_empty() }

fn is_blank(c: Char) -> Bool {
  c.is_space()
    or unicode.category(c) == :control
    or c == blank_braille_cell
    or unicode.is_default_ignorable(c)
}

// Takes from `typed` just the name that `lesson` teaches, so that a half-typed one isn't kept.
pub fn Names.adopt(edit self, typed: Names, lesson: Lesson) {
  claim if lesson == :own_name { @bird == unicode.trim(typed.bird) } else { @bird == old @bird }
  claim if lesson == :your_name {
    @keeper == unicode.trim(typed.keeper)
  } else {
    @keeper == old @keeper
  }

  claim if lesson == :cat { @cat == unicode.trim(typed.cat) } else { @cat == old @cat }

  match lesson {
    :own_name => @bird = unicode.trim(typed.bird)
    :your_name => @keeper = unicode.trim(typed.keeper)
    :cat => @cat = unicode.trim(typed.cat)
    else => {}
  }
}
