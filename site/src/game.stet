// The phoenix that's saved in the browser.
import storage
import ./rules/keepsakes { Keepsake }
import ./rules/lessons { Lesson }
import ./rules/names { Names }
import ./rules/nest { Place }
import ./rules/phoenix { Phoenix }
import ./show

var first_seed = new_seed()

// Once another tab has changed the bird, a performance here may be of things that it has forgotten.
live saved = storage.slot("phoenix", Phoenix(@first_seed), on.outside_change: show.stop())

pub live bird = @saved.value
pub live is_unreadable = @saved.is_unreadable

fn new_seed() -> Int { Random.below(1_000_000_000) }

// Returns false if the visit is refused, which means that another tab got there first.
pub fn visit(lesson: Lesson, keepsake: Keepsake, typed: Names) -> Bool {
  @saved.change(it => {
    is_new = not it.memory.knows(lesson)
    it.visit(lesson, keepsake)
    if is_new { it.names.adopt(typed, lesson) }
  }) catch _ {
    return false
  }

  true
}

pub fn move(keepsake: Keepsake, to: Place) { @saved.change(it => it.move(keepsake, to)) }

pub fn shelter(treasure: Keepsake) { @saved.change(it => it.shelter(treasure)) }

// Lights the nest, unless another tab has changed the bird since the keeper saw it as `seen`.
pub fn light(seen: Phoenix) -> Bool {
  seed = new_seed()
  @saved.change(it => {
    if it != seen { return false }
    _ = it.light(seed) catch _ { return false }
    true
  })
}

pub fn start_over() { @saved.set(Phoenix(new_seed())) }
