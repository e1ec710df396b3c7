// The phoenix that's saved in the browser.
import storage
import extra/undo
import ./other_tabs
import ./rules/keepsakes { Keepsake }
import ./rules/lessons { Lesson }
import ./rules/moves { Held, Spot, put_down }
import ./rules/names { Names }
import ./rules/nest { Nest }
import ./rules/phoenix { Phoenix }

var first_seed = new_seed()

// How the nest lay before each change that was made to it in this tab.
var earlier_nests = undo.History<Nest>.new()

live saved = storage.slot("phoenix", first_chick(@first_seed), on.outside_change: hear_of_change())

pub live bird = @saved.value
pub live is_unreadable = @saved.is_unreadable
pub live can_undo = @earlier_nests.can_undo()

// The bird as it was after the last change that this tab made or heard of.
var last_seen = copy @bird

fn new_seed() -> Int { Random.below(1_000_000_000) }

// The bird that stands in while none is saved.
fn first_chick(seed: Int) -> Phoenix { Phoenix(seed) }

fn hear_of_change() {
  before = replace(edit @last_seen, @bird)
  other_tabs.catch_up(before)
}

// Every change to the phoenix is made here. It returns false, and changes nothing, if another tab
// has changed the bird since the keeper saw it as `seen`.
fn change<E>(take seen: Phoenix, make_change: pure fn(edit Phoenix) fails E) -> Bool fails E {
  was_made = @saved.change(it => {
    if it != seen { return false }
    make_change(edit it)
    true
  })

  if was_made { @last_seen = @bird }
  was_made
}

// Returns false if the visit is refused, which means that another tab got there first.
pub fn visit(lesson: Lesson, keepsake: Keepsake, typed: Names) -> Bool {
  change(@bird, it => {
    is_new = not it.memory.knows(lesson)
    it.visit(lesson, keepsake)
    if is_new { it.names.adopt(typed, lesson) }
  }) catch _ {
    return false
  }
}

pub fn move(held: Held, to: Spot) {
  before = copy @bird.nest
  if change(@bird, it => put_down(edit it, held, to)) { record(before) }
}

pub fn rebuild(treasure: Keepsake) {
  before = copy @bird.nest
  if change(@bird, it => it.rebuild(treasure)) { record(before) }
}

fn record(take before: Nest) {
  if before != @bird.nest { @earlier_nests.record(before) }
}

pub fn undo_move() {
  var nest = copy @bird.nest
  if not @earlier_nests.undo(edit nest) { return }
  restored = nest
  _ = change(@bird, it => it.restore(restored)) catch _ {
    panic("Undo had a nest from another night")
  }
}

pub fn clear_undo() { @earlier_nests.clear() }

// These three wait for a yes in `other_tabs.ask`, so they're given the bird that the keeper was
// asked about.
pub fn let_night_fall(seen: Phoenix) -> Bool {
  change(seen, it => it.let_night_fall()) catch _ { return false }
}

pub fn light(seen: Phoenix) -> Bool {
  seed = new_seed()
  was_lit = change(seen, it => { _ = it.light(seed) }) catch _ { return false }
  if not @bird.is_last_night() { clear_undo() }
  was_lit
}

pub fn start_over(seen: Phoenix) -> Bool {
  chick = Phoenix(new_seed())
  clear_undo()
  change(seen, it => it = chick)
}
