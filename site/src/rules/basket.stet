// The things that a life is dealt, from which each visit chooses one.
import random
import ./keepsakes { Keepsake, are_different }
import ./lifespan { visits_in_a_life }
import ./memory { Memory, Tie }
import ./nest { Nest, place_count }

part proofs/basket

pub const things_present = 3

// Each visit takes one thing from the basket, and the last visit still has its full choice.
pub const basket_size = visits_in_a_life + things_present - 1

// Fills a life's basket, which always has the heirlooms in it, and heaps up its nest at random.
pub fn deal(inherited: Memory, seed: Int) -> (List<Keepsake>, Nest) {
  proved require inherited.keepsakes().size <= basket_size
  claim result.0.size == basket_size and are_different(result.0) and result.1.lumps.is_empty()
  claim every tie in inherited.ties { result.0.has(tie.keepsake) }

  var rng = random.new(seed), basket: List<Keepsake> = Keepsake.all, heap = Nest()
  rng.shuffle(edit basket)
  basket.sort_by(keepsake => not inherited.is_tied_to(keepsake))
  proof heirlooms_make_the_cut(basket, inherited)
  basket.truncate(basket_size)
  rng.shuffle(edit basket)
  prove basket.all_distinct(it => it)
  for keepsake in Keepsake.all { heap.move(keepsake, rng.below(place_count)) }
  (basket, heap)
}

// A keepsake takes one new memory in each life, so the basket has none that this life's visits have
// used. It has every other heirloom.
pub spec fn is_dealt(basket: [Keepsake], ties: [Tie], visits: Int) -> Bool {
  0 <= visits <= ties.size and are_different(basket) and every tie in ties {
    basket.has(tie.keepsake)
      != ties[ties.size - visits..].any(recent => recent.keepsake == tie.keepsake)
  }
}
