// Plays generated games beside a plain model, which is written from README.md. It checks what the
// proofs take as given: each keepsake's numbers, and how heat and warmth add up.
import json
import random
import ./fire { Verdict }
import ./keepsakes { Keepsake }
import ./lessons { Lesson }
import ./nest { Place }
import ./phoenix { Phoenix }
import ./saves { one_in_each_life, save_of }
import ./wishes { Prospect }

// These two are in the order of `Keepsake.all`.
const catches_when_new = [2, 3, 2, 2, 1, 3, 2, 1, 1, 1, 2, 3, 4, 4, 5, 5, 6, 6]
const heat_given = [3, 4, 3, 3, 3, 3, 2, 2, 2, 2, 2, 2, 3, 3, 2, 2, 1, 1]

const wish_lists: List<List<Lesson>> = [
  [:your_name, :fetch, :hide_and_seek, :tag],
  [:smoke_ring, :juggle, :fire_wheel, :comet],
  [:lullaby, :moon, :waltz, :sunrise],
]

table neighbors(place: Place) -> List<Int> {
  0  => [1, 5, 6, 7, 17]
  1  => [0, 2, 7, 8, 9]
  2  => [1, 3, 9, 10, 11]
  3  => [2, 4, 11, 12, 13]
  4  => [3, 5, 13, 14, 15]
  5  => [0, 4, 15, 16, 17]
  6  => [0, 7, 17]
  7  => [0, 1, 6, 8]
  8  => [1, 7, 9]
  9  => [1, 2, 8, 10]
  10 => [2, 9, 11]
  11 => [2, 3, 10, 12]
  12 => [3, 11, 13]
  13 => [3, 4, 12, 14]
  14 => [4, 13, 15]
  15 => [4, 5, 14, 16]
  16 => [5, 15, 17]
  17 => [0, 5, 6, 16]
}

// A keepsake that holds a memory.
data Thing {
  keepsake: Keepsake,
  lessons: List<Lesson> = [],
  catches_at: Int,
  is_alight: Bool = false,
}

// The lumps of frankincense, and the places of those in the nest.
data Incense { in_jar: Int = 0, laid: List<Place> = [] }

// Lights the things where the bird has laid them, and returns the egg's warmth. The lumps that burn
// are taken out of `lumps`.
fn burn(edit things: List<Thing>, edit lumps: List<Place>, bird: Phoenix) -> Int {
  var heat = List.filled_by(18, place => if place < 6 { 2 } else { 0 }), warmth = 0
  for _ in 0..18 {
    for edit thing in things {
      place = bird.nest.place_of(thing.keepsake)
      if thing.is_alight or heat[place] < thing.catches_at { continue }
      thing.is_alight = true
      warmth += give_off(heat_given[Int(thing.keepsake)], place, edit heat)
    }

    if lumps.find_where(place => heat[place] >= 2) is some(at) {
      warmth += give_off(5, lumps.remove(at), edit heat)
    }
  }

  warmth
}

fn give_off(given: Int, place: Place, edit heat: List<Int>) -> Int {
  for neighbor in neighbors(place) { heat[neighbor] += given }
  if place < 6 { 2 * given } else { given }
}

// Tries to lay, move or put back a lump in both, or to move a keepsake.
fn rearrange(edit bird: Phoenix, things: [Thing], edit incense: Incense, edit rng: random.Rng) {
  to: Place = rng.below(18)
  occupant = things.first_where(thing => bird.nest.place_of(thing.keepsake) == to)
  match rng.below(8) {
    0 if not incense.laid.is_empty() => {
      bird.return_lump(incense.laid.remove(rng.below(incense.laid.size)))
      incense.in_jar += 1
    }
    1 if not incense.laid.is_empty() => {
      at = rng.below(incense.laid.size)
      bird.move_lump(incense.laid[at], to)
      if occupant is some(thing) {
        expect bird.nest.place_of(thing.keepsake) == incense.laid[at]
      }

      if not incense.laid.has(to) { incense.laid[at] = to }
    }
    2 => {
      keepsake = things[rng.below(things.size)].keepsake
      if incense.laid.find(to) is some(at) { incense.laid[at] = bird.nest.place_of(keepsake) }
      bird.move(keepsake, to)
    }
    else => if incense.in_jar > 0
        and incense.laid.size < 3
        and occupant is none
        and not incense.laid.has(to) {
      bird.lay_lump(to)
      incense = Incense { in_jar: incense.in_jar - 1, laid: incense.laid + [to] }
    } else {
      expect bird.lay_lump(to) fails _
    }
  }
}

// Makes a visit in both, and prefers an heirloom, so that some take a memory in every life.
fn visit(edit bird: Phoenix, edit things: List<Thing>, edit rng: random.Rng) {
  ready = Lesson.all.filter(
    it => it.beginning().all(step => things.any(thing => thing.lessons.has(step)))
  )
  lesson = ready[rng.below(ready.size)]
  keepsake = bird.present().first_where(it => things.any(thing => thing.keepsake == it))
    else bird.present()[rng.below(3)]
  bird.visit(lesson, keepsake)
  if not things.any(thing => thing.keepsake == keepsake) {
    things.push(Thing { keepsake, catches_at: catches_when_new[Int(keepsake)] })
  }

  for edit thing in things {
    if thing.keepsake == keepsake { thing.lessons.push(lesson) }
  }
}

// `waiting` has the wishes that each guest has left.
data Guests { waiting: List<List<Lesson>> = wish_lists }

fn Guests.asking(self) -> List<Lesson> { @waiting.filter_map(wishes => wishes.first()) }

fn first_gap(wish: Lesson, things: [Thing]) -> Lesson? {
  wish.steps().first_where(step => not things.any(thing => thing.lessons.has(step)))
}

// Lights the nest in both, and returns whether the egg hatched.
fn light(
  edit bird: Phoenix,
  edit things: List<Thing>,
  edit guests: Guests,
  edit incense: Incense,
  seed: Int,
) -> Bool {
  var tried = copy things, unburned = copy incense.laid
  warmth = burn(edit tried, edit unburned, bird)
  spared = tried.filter(thing => not thing.is_alight)
  verdict: Verdict = if warmth < 30 {
    :too_cool
  } else if spared.is_empty() {
    :too_fierce
  } else {
    :hatches
  }

  expect bird.forecast().warmth() == warmth
  foretold: List<Prospect> = guests.asking().map(wish => match first_gap(wish, spared) {
    _ if verdict != :hatches => Prospect.no_hatching
    some(gap) => Prospect.missing(gap)
    none => Prospect.granted
  })

  expect bird.wishes().map(wish => bird.prospect(wish)) == foretold
  expect bird.light(seed) == verdict
  if verdict == :hatches {
    incense = Incense { in_jar: incense.in_jar + unburned.size }
    for edit left in guests.waiting {
      if left.is_empty() or first_gap(left[0], spared) is not none { continue }
      _ = left.remove(0)
      incense.in_jar += 1
    }

    things = spared.map(thing => Thing { ..thing, catches_at: max(1, thing.catches_at - 1) })
  }

  verdict == :hatches
}

fn expect_alike(bird: Phoenix, things: [Thing], guests: Guests, incense: Incense) {
  expect (bird.jar(), bird.nest.lumps.sorted()) == (incense.in_jar, incense.laid.sorted())
  expect bird.wishes().map(wish => wish.lesson) == guests.asking()
  expect bird.pieces().size == things.size + incense.laid.size
  for thing in things {
    expect bird.piece(thing.keepsake).catches_at == thing.catches_at
    expect bird.memory.lessons_in(thing.keepsake) == Lesson.all.filter(it => thing.lessons.has(it))
  }
}

// Tries to let night fall, and returns whether it did. The model has nothing to change either way.
fn let_night_fall(edit bird: Phoenix, things: [Thing]) -> Bool {
  seen = copy bird
  bird.let_night_fall() catch _ {
    expect bird == seen and things.size < 12
    return false
  }

  expect json.try_decode<Phoenix>(json.encode(bird)) == bird

  // Whichever thing the keeper wants, a rebuilt nest hatches the egg and spares it.
  for at, treasure in things {
    var rebuilt = copy bird, tried: List<Thing> = things, lumps = List<Place>()
    rebuilt.rebuild(treasure.keepsake)
    expect burn(edit tried, edit lumps, rebuilt) >= 30 and not tried[at].is_alight
  }

  true
}

// Plays eight lives in both, and returns the bird at their end. Random play grants few wishes, so
// it can begin with a worn bell that holds every lesson. A hasty keeper often lets night fall.
fn play(seed: Int, knows_all: Bool, is_hasty: Bool = false) -> Phoenix {
  var bird = Phoenix(seed), things = List<Thing>(), rng = random.new(seed)
  if knows_all {
    bird = save_of([], past: one_in_each_life(Lesson.all, :bell)).bird()
    things = [Thing { keepsake: :bell, lessons: Lesson.all, catches_at: 1 }]
  }

  var guests = Guests {}, incense = Incense {}
  for _ in 0..8 {
    var visits = 0
    while visits < 12 {
      if is_hasty and rng.below(4) == 0 and let_night_fall(edit bird, things) { break }
      visit(edit bird, edit things, edit rng)
      visits += 1
      expect_alike(bird, things, guests, incense)
    }

    expect bird.is_last_night() and bird.present().is_empty()
    expect_alike(bird, things, guests, incense)
    if rng.below(2) == 0 { bird.rebuild(things[0].keepsake) }

    for _ in 0..rng.below(24) {
      (seen, nest) = (copy bird, copy bird.nest)
      rearrange(edit bird, things, edit incense, edit rng)
      expect_alike(bird, things, guests, incense)

      // Undo can take back any of those.
      var undone = copy bird
      undone.restore(nest)
      expect undone == seen
    }

    // The nest is lit as it lies, and then rebuilt round the oldest thing if that doesn't do.
    if not light(edit bird, edit things, edit guests, edit incense, rng.below(1000)) {
      expect_alike(bird, things, guests, incense)
      bird.rebuild(things[0].keepsake)
      incense = Incense { in_jar: incense.in_jar + incense.laid.size }
      expect light(edit bird, edit things, edit guests, edit incense, rng.below(1000))
    }

    expect_alike(bird, things, guests, incense)
    expect bird.past.last()?.visits == visits
    expect json.try_decode<Phoenix>(json.encode(bird)) == bird
  }

  bird
}

test "eight lives go just as they do in a plain model" (seed: Int, knows_all: Bool) {
  _ = play(seed, knows_all)
}

test "those games do get as far as the last wishes, and fires with three lumps" {
  lives = List.filled_by(100, seed => play(seed, true)).flat_map(bird => bird.past)
  expect lives.any(life => life.granted.has(:sunrise))
  expect lives.any(life => life.lumps_burned == 3)
}

test "so do lives in which night falls early" (seed: Int, knows_all: Bool) {
  set_time_limit(120s)
  _ = play(seed, knows_all, is_hasty: true)
}

test "those games do have short lives that grant wishes and burn lumps" {
  set_time_limit(120s)
  lives = List.filled_by(10, seed => play(seed, true, is_hasty: true)).flat_map(bird => bird.past)
  expect lives.any(life => life.visits < 9 and not life.granted.is_empty())
  expect lives.any(life => life.visits < 9 and life.lumps_burned > 0)
}
