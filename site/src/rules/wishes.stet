// The guests who come to see each chick, and what they wish to be shown.
import json { Json }
import ./lessons { Lesson }

// They arrive in this order.
pub type Guest = magpie | moth | owl

// A guest asks for its wishes one at a time, in this order.
pub table Wish  | guest: Guest | lesson: Lesson {
  your_name     | :magpie      | :your_name
  fetch         | :magpie      | :fetch
  hide_and_seek | :magpie      | :hide_and_seek
  tag           | :magpie      | :tag
  smoke_ring    | :moth        | :smoke_ring
  juggle        | :moth        | :juggle
  fire_wheel    | :moth        | :fire_wheel
  comet         | :moth        | :comet
  lullaby       | :owl         | :lullaby
  moon          | :owl         | :moon
  waltz         | :owl         | :waltz
  sunrise       | :owl         | :sunrise
}

pub Wish is Json

// What a nest foretells for a wish. `missing` has the first step that the chick wouldn't know.
pub type Prospect = granted | missing(step: Lesson) | no_hatching

fn Wish.comes_before(self, other: Wish) -> Bool { @guest == other.guest and Int(self) < Int(other) }

// A wish is open from when its guest's earlier ones have been granted, until it's granted itself.
pub fn Wish.is_open(self, granted: [Wish]) -> Bool {
  not granted.has(self)
    and Wish.all.all(other => granted.has(other) or not other.comes_before(self))
}

pub spec fn are_all_granted(granted: [Wish]) -> Bool {
  every wish: Wish { granted.has(wish) }
}

pub fn open_wishes(granted: [Wish]) -> List<Wish> {
  claim every wish: Wish { result.has(wish) == wish.is_open(granted) }

  // No guest asks for two at once, and they're in the order that they arrive.
  claim every later in 0..result.size {
    every at in 0..later { Int(result[at].guest) < Int(result[later].guest) }
  }

  // No guest stops asking while it has a wish left.
  claim every wish: Wish {
    granted.has(wish) or result.any(open => open.guest == wish.guest)
  }

  claim result.is_empty() == are_all_granted(granted)

  Wish.all.filter(wish => wish.is_open(granted))
}
