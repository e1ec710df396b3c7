// Plays generated games beside a plain model, which is written from README.md. It checks what the
// proofs take as given: each keepsake's numbers, and how heat and warmth add up.
import random
import ./fire { Verdict }
import ./keepsakes { Keepsake }
import ./lessons { Lesson }
import ./nest { Place }
import ./phoenix { Phoenix }
import ./wishes { Prospect }

// These two are in the order of `Keepsake.all`.
const catches_when_new = [2, 3, 2, 2, 1, 3, 2, 1, 1, 1, 2, 3, 4, 4, 5, 5, 6, 6]
const heat_given = [3, 4, 3, 3, 3, 3, 2, 2, 2, 2, 2, 2, 3, 3, 2, 2, 1, 1]

const wish_lists: List<List<Lesson>> = [
  [:your_name, :fetch, :hide_and_seek, :tag],
  [:smoke_ring, :juggle, :fire_wheel, :comet],
  [:lullaby, :moon, :waltz, :sunrise],
]

table neighbors(place: Place) -> List<Int> {
  0  => [1, 5, 6, 7, 17]
  1  => [0, 2, 7, 8, 9]
  2  => [1, 3, 9, 10, 11]
  3  => [2, 4, 11, 12, 13]
  4  => [3, 5, 13, 14, 15]
  5  => [0, 4, 15, 16, 17]
  6  => [0, 7, 17]
  7  => [0, 1, 6, 8]
  8  => [1, 7, 9]
  9  => [1, 2, 8, 10]
  10 => [2, 9, 11]
  11 => [2, 3, 10, 12]
  12 => [3, 11, 13]
  13 => [3, 4, 12, 14]
  14 => [4, 13, 15]
  15 => [4, 5, 14, 16]
  16 => [5, 15, 17]
  17 => [0, 5, 6, 16]
}

// A keepsake that holds a memory.
data Thing {
  keepsake: Keepsake,
  lessons: List<Lesson> = [],
  catches_at: Int,
  is_alight: Bool = false,
}

// Lights the things where the bird has laid them, and returns the egg's warmth.
fn burn(edit things: List<Thing>, bird: Phoenix) -> Int {
  var heat = List.filled_by(18, place => if place < 6 { 2 } else { 0 }), warmth = 0
  for _ in 0..things.size {
    for edit thing in things {
      (place, given) = (bird.nest.place_of(thing.keepsake), heat_given[Int(thing.keepsake)])
      if thing.is_alight or heat[place] < thing.catches_at { continue }
      thing.is_alight = true
      warmth += if place < 6 { 2 * given } else { given }
      for neighbor in neighbors(place) { heat[neighbor] += given }
    }
  }

  warmth
}

// Makes a visit in both, and prefers an heirloom, so that some take a memory in every life.
fn visit(edit bird: Phoenix, edit things: List<Thing>, edit rng: random.Rng) {
  ready = Lesson.all.filter(
    it => it.beginning().all(step => things.any(thing => thing.lessons.has(step)))
  )
  lesson = ready[rng.below(ready.size)]
  keepsake = bird.present().first_where(it => things.any(thing => thing.keepsake == it))
    else bird.present()[rng.below(3)]
  bird.visit(lesson, keepsake)
  if not things.any(thing => thing.keepsake == keepsake) {
    things.push(Thing { keepsake, catches_at: catches_when_new[Int(keepsake)] })
  }

  for edit thing in things {
    if thing.keepsake == keepsake { thing.lessons.push(lesson) }
  }
}

// `waiting` has the wishes that each guest has left.
data Guests { waiting: List<List<Lesson>> = wish_lists }

fn Guests.asking(self) -> List<Lesson> { @waiting.filter_map(wishes => wishes.first()) }

fn first_gap(wish: Lesson, things: [Thing]) -> Lesson? {
  wish.steps().first_where(step => not things.any(thing => thing.lessons.has(step)))
}

// Lights the nest in both, and returns whether the egg hatched.
fn light(edit bird: Phoenix, edit things: List<Thing>, edit guests: Guests, seed: Int) -> Bool {
  var tried = copy things
  warmth = burn(edit tried, bird)
  spared = tried.filter(thing => not thing.is_alight)
  verdict: Verdict = if warmth < 30 {
    :too_cool
  } else if spared.is_empty() {
    :too_fierce
  } else {
    :hatches
  }

  expect bird.forecast().warmth() == warmth
  foretold: List<Prospect> = guests.asking().map(wish => match first_gap(wish, spared) {
    _ if verdict != :hatches => Prospect.no_hatching
    some(gap) => Prospect.missing(gap)
    none => Prospect.granted
  })

  expect bird.wishes().map(wish => bird.prospect(wish)) == foretold
  expect bird.light(seed) == verdict
  if verdict == :hatches {
    for edit left in guests.waiting {
      if not left.is_empty() and first_gap(left[0], spared) is none { _ = left.remove(0) }
    }

    things = spared.map(thing => Thing { ..thing, catches_at: max(1, thing.catches_at - 1) })
  }

  verdict == :hatches
}

fn expect_alike(bird: Phoenix, things: [Thing], guests: Guests) {
  expect bird.wishes().map(wish => wish.lesson) == guests.asking()
  expect bird.pieces().size == things.size
  for thing in things {
    expect bird.piece(thing.keepsake).catches_at == thing.catches_at
    expect bird.memory.lessons_in(thing.keepsake) == Lesson.all.filter(it => thing.lessons.has(it))
  }
}

test "eight lives go just as they do in a plain model" (seed: Int) {
  var bird = Phoenix(seed), things = List<Thing>(), guests = Guests {}, rng = random.new(seed)
  for _ in 0..8 {
    for _ in 0..12 {
      visit(edit bird, edit things, edit rng)
      expect_alike(bird, things, guests)
    }

    // The heap is lit as it lies, and then rebuilt round the oldest thing if that doesn't do.
    if not light(edit bird, edit things, edit guests, rng.below(1000)) {
      expect_alike(bird, things, guests)
      bird.shelter(things[0].keepsake)
      expect light(edit bird, edit things, edit guests, rng.below(1000))
    }

    expect_alike(bird, things, guests)
  }
}
