// Tests name a place as the page does, by its ring and its hour on a clock.
import ./nest { Place }

type Hour = Int where 1 <= it <= 12

// The inner ring has a place at each even hour.
pub fn inner(hour: Hour) -> Place {
  require hour % 2 == 0

  hour % 12 / 2
}

pub fn outer(hour: Hour) -> Place { 6 + hour % 12 }

expect [inner(12), inner(2), inner(10), outer(12), outer(1), outer(11)] == [0, 1, 5, 6, 7, 17]
