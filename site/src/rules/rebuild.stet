// "Rebuild the nest to save this", which always hatches the egg, so that no keeper is ever stuck.
import random
import ./fire { Fire, Piece, heat_at, phoenix_flame }
import ./keepsakes { Keepsake, are_different }
import ./nest { Nest, Place, are_touching, is_inner, place_count }
import ./wear { Worn, keepsakes_of, laid_in }

part proofs/rebuild

// The top of the outer ring touches only three places, which the plain nest leaves empty.
const safe_place: Place = 6

// The other places, in the order that they're filled, with the best for a fire first.
const hearth: List<Place> = [3, 2, 4, 1, 5, 12, 10, 14, 11, 13, 9, 15, 8, 16]

// How many moves a rebuild tries before it gives up. Saved games are checked by this same search,
// so a change to it mustn't lose a nest that it finds today.
const most_tries = 3000

pub fn hatches_and_spares(nest: Nest, treasure: Keepsake, things: [Worn]) -> Bool {
  blaze = fire.burn(laid_in(nest, things))
  blaze.verdict() == :hatches and blaze.spares(treasure)
}

// Whether a rebuilt nest hatches the egg, whichever of `things` it's to spare.
pub fn can_save_each(things: [Worn]) -> Bool {
  proved require are_different(keepsakes_of(things))
  claim result
    == (things.size > 0 and every it in things {
      hatches_and_spares(rebuilt(it.keepsake, things), it.keepsake, things)
    })

  for it in things {
    if not hatches_and_spares(rebuilt(it.keepsake, things), it.keepsake, things) { return false }
  }

  not things.is_empty()
}

// The plain nest is enough after twelve visits. With fewer keepsakes it may be too cool, and then
// this tries moves, the same ones each time, and keeps each that spares `treasure` and is no
// cooler.
pub fn rebuilt(treasure: Keepsake, things: [Worn]) -> Nest {
  proved require are_different(keepsakes_of(things))
  spec plain = plain_nest(treasure, keepsakes_of(things))
  claim result.lumps.is_empty()
  claim if hatches_and_spares(plain, treasure, things) { result == plain }

  var nest = plain_nest(treasure, keepsakes_of(things))
  if things.is_empty() or hatches_and_spares(nest, treasure, things) { return nest }

  var warmth = fire.burn(laid_in(nest, things)).warmth(), rng = random.new(0)
  for _ in 0..most_tries {
    var tried = copy nest
    tried.move(things[rng.below(things.size)].keepsake, rng.below(place_count))
    blaze = fire.burn(laid_in(tried, things))
    if blaze.warmth() < warmth or not blaze.spares(treasure) { continue }
    (nest, warmth) = (tried, blaze.warmth())
    if blaze.verdict() == :hatches { break }
  }

  nest
}

// A plain nest that keeps all heat from `treasure`, and feeds the rest of `keepsakes` to the egg.
pub fn plain_nest(treasure: Keepsake, keepsakes: [Keepsake]) -> Nest {
  proved require are_different(keepsakes)
  spec laid = fuel_from(keepsakes, treasure)
  claim result.place_of(treasure) == safe_place and result.lumps.is_empty()
  claim every at in 0..min(laid.size, hearth.size) { result.place_of(laid[at]) == hearth[at] }

  fuel = fuel_from(keepsakes, treasure)
  var nest = Nest()
  nest.move(treasure, safe_place)
  for at in 0..min(fuel.size, hearth.size) { nest.move(fuel[at], hearth[at]) }
  nest
}

// All but the treasure, with the hottest first, and of those the quickest to catch.
fn fuel_from(keepsakes: [Keepsake], treasure: Keepsake) -> List<Keepsake> {
  proved require are_different(keepsakes)
  claim every keepsake: Keepsake {
    result.has(keepsake) == (keepsakes.has(keepsake) and keepsake != treasure)
  }

  claim is_best_first(result)

  prove keepsakes.filter(other => other != treasure).all_distinct(it => it)
  keepsakes.filter(other => other != treasure).sorted_by(it => (-it.heat, it.catches_at))
}

// Whichever 12 to 14 keepsakes were gathered, and however worn they are, the plain nest
// hatches the egg and spares the treasure.
pub proof fn always_hatches(treasure: Keepsake, gathered: [Keepsake], pieces: [Piece]) {
  require are_different(gathered), 12 <= gathered.size <= 14, gathered.has(treasure)
  require every keepsake in gathered { pieces.any(piece => piece.keepsake() == keepsake) }
  require every piece in pieces {
    piece.thing is :keepsake(keepsake)
      and gathered.has(keepsake)
      and piece.place == plain_nest(treasure, gathered).place_of(keepsake)
      and piece.catches_at <= keepsake.catches_at
  }

  claim fire.burn(pieces).verdict() == :hatches
  claim fire.burn(pieces).spares(treasure)
    and not fire.burn(pieces).burned.any(piece => piece.keepsake() == treasure)

  fuel = fuel_from(gathered, treasure)
  blaze = fire.burn(pieces)
  pigeonhole(gathered, it => it, fuel + [treasure])
  pigeonhole(fuel, it => it, gathered)

  // All but the treasure is fuel.
  prove 11 <= fuel.size <= 14
  prove every at in 0..11 { has_settled(fuel[at], hearth[at], blaze.burned) } by {
    settles(pieces, fuel[at], hearth[at])
  }

  is_warm_enough(fuel, blaze.burned)
  spares_what_nothing_touches(pieces, treasure, safe_place)
}

// So a life of twelve visits always has keepsakes enough.
pub proof fn twelve_are_enough(things: [Worn]) {
  require are_different(keepsakes_of(things)), 12 <= things.size <= 14
  require every it in things { it.catches_at <= it.keepsake.catches_at }
  claim can_save_each(things)

  gathered = keepsakes_of(things)
  prove every it in things {
    hatches_and_spares(rebuilt(it.keepsake, things), it.keepsake, things)
  } by {
    always_hatches(it.keepsake, gathered, laid_in(plain_nest(it.keepsake, gathered), things))
  }
}
