// The things that a memory can be tied to, and how each behaves in a fire.
import json { Json }

pub type Heat = Int where 1 <= it <= 9

// A keepsake catches once `catches_at` heat reaches it, and then gives `heat` to all that it
// touches.
pub table Keepsake | title: Str       | catches_at: Heat | heat: Heat {
  cinnamon         | "cinnamon stick" | 2                | 3
  myrrh            | "myrrh"          | 3                | 4
  star_anise       | "star anise"     | 2                | 3
  pine_cone        | "pine cone"      | 2                | 3
  candle           | "candle"         | 1                | 3
  orange           | "clove orange"   | 3                | 3
  ribbon           | "ribbon"         | 2                | 2
  feather          | "jay feather"    | 1                | 2
  paper_boat       | "paper boat"     | 1                | 2
  lavender         | "lavender"       | 1                | 2
  yarn             | "ball of yarn"   | 2                | 2
  mitten           | "mitten"         | 3                | 2
  top              | "spinning top"   | 4                | 3
  spoon            | "wooden spoon"   | 4                | 3
  acorn            | "acorn"          | 5                | 2
  button           | "horn button"    | 5                | 2
  shell            | "seashell"       | 6                | 1
  bell             | "brass bell"     | 6                | 1
}

pub Keepsake is Json

// Each fire that a keepsake comes through leaves it a little easier to burn.
pub fn Keepsake.catches_after(self, fires: Int) -> Heat {
  claim result <= @catches_at
  claim if fires >= 0 { result == max(1, @catches_at - fires) }

  @catches_at - fires.clamp(0, @catches_at - 1)
}

expect [0, 1, 5, 99].map(fires => Keepsake.bell.catches_after(fires)) == [6, 5, 1, 1]

pub spec fn are_different(keepsakes: [Keepsake]) -> Bool {
  every at in 0..keepsakes.size {
    every earlier in 0..at { keepsakes[earlier] != keepsakes[at] }
  }
}
