// A nest that always hatches the egg, so that no keeper is ever stuck with a cool one.
import ./fire { Fire, Piece, heat_at, phoenix_flame }
import ./history { are_different }
import ./keepsakes { Keepsake }
import ./nest { Nest, Place, are_touching, is_inner }

part proofs/shelter

// The top of the outer ring touches only three places, which a sheltering nest leaves empty.
const shelter: Place = 6

// The other places, in the order that they're filled, with the best for a fire first.
const hearth: List<Place> = [3, 2, 4, 1, 5, 12, 10, 14, 11, 13, 9, 15, 8, 16]

// A plain nest that keeps all heat from `treasure`, and feeds the rest of `keepsakes` to the egg.
pub fn sheltering(treasure: Keepsake, keepsakes: [Keepsake]) -> Nest {
  proved require are_different(keepsakes)
  spec laid = fuel_from(keepsakes, treasure)
  claim result.place_of(treasure) == shelter and result.lumps.is_empty()
  claim every at in 0..min(laid.size, hearth.size) { result.place_of(laid[at]) == hearth[at] }

  fuel = fuel_from(keepsakes, treasure)
  var nest = Nest()
  nest.move(treasure, shelter)
  for at in 0..min(fuel.size, hearth.size) { nest.move(fuel[at], hearth[at]) }
  nest
}

// All but the treasure, with the hottest first, and of those the quickest to catch.
fn fuel_from(keepsakes: [Keepsake], treasure: Keepsake) -> List<Keepsake> {
  proved require are_different(keepsakes)
  claim every keepsake: Keepsake {
    result.has(keepsake) == (keepsakes.has(keepsake) and keepsake != treasure)
  }

  claim is_best_first(result)

  prove keepsakes.filter(other => other != treasure).all_distinct(it => it)
  keepsakes.filter(other => other != treasure).sorted_by(it => (-it.heat, it.catches_at))
}

// Whichever 12 to 14 keepsakes were gathered, and however worn they are, the sheltering nest
// hatches the egg and spares the treasure.
pub proof fn always_hatches(treasure: Keepsake, gathered: [Keepsake], pieces: [Piece]) {
  require are_different(gathered), 12 <= gathered.size <= 14, gathered.has(treasure)
  require every keepsake in gathered { pieces.any(piece => piece.keepsake() == keepsake) }
  require every piece in pieces {
    piece.thing is :keepsake(keepsake)
      and gathered.has(keepsake)
      and piece.place == sheltering(treasure, gathered).place_of(keepsake)
      and piece.catches_at <= keepsake.catches_at
  }

  claim fire.burn(pieces).verdict() == :hatches
  claim fire.burn(pieces).spares(treasure)
    and not fire.burn(pieces).burned.any(piece => piece.keepsake() == treasure)

  fuel = fuel_from(gathered, treasure)
  blaze = fire.burn(pieces)
  pigeonhole(gathered, it => it, fuel + [treasure])
  pigeonhole(fuel, it => it, gathered)
  prove 11 <= fuel.size <= 14
  prove every at in 0..11 { has_settled(fuel[at], hearth[at], blaze.burned) } by {
    settles(pieces, fuel[at], hearth[at])
  }

  is_warm_enough(fuel, blaze.burned)
  spares_what_nothing_touches(pieces, treasure, shelter)
}
