// What a phoenix's lives look like if they came about by play. Phoenix claims all of this, so it's
// proved of every move, and tested of every saved game that's read.
import ./keepsakes { Keepsake }
import ./memory { Tie }
import ./phoenix { PastLife, basket_size }

// A chick hatches with just the ties that the last fire spared.
spec fn are_inherited(ties: [Tie], past: [PastLife]) -> Bool {
  if past.is_empty() {
    ties.is_empty()
  } else {
    ties == past[past.size - 1].memory.carried_by(past[past.size - 1].spared).ties
  }
}

// After the lives in `past`, a bird has the ties that were passed on, and then one for each visit.
// Each visit was to a lesson whose beginning it knew by then, and used a different keepsake.
pub spec fn is_lived(ties: [Tie], visits: Int, past: [PastLife]) -> Bool {
  opaque

  0 <= visits <= ties.size
    and are_inherited(ties[..ties.size - visits], past)
    and every at in ties.size - visits..ties.size {
      ties[at].life == past.size + 1
        and ties[at].lesson.beginning().all(step => ties[..at].any(tie => tie.lesson == step))
        and every earlier in ties.size - visits..at { ties[earlier].keepsake != ties[at].keepsake }
    }
}

// A life that's over had no more keepsakes than a basket holds, and its fire spared some of them.
pub spec fn is_complete(life: PastLife) -> Bool {
  opaque

  Keepsake.all.count(keepsake => life.memory.is_tied_to(keepsake)) <= basket_size
    and (life.name is not none) == life.memory.knows(:own_name)
    and not life.spared.is_empty()
    and life.spared.all(keepsake => life.memory.is_tied_to(keepsake))
    and are_different(life.spared)
}

// Each granted wish gave one lump of frankincense.
pub spec fn lumps_given_in(lives: [PastLife]) -> Int { lives.sum(life => Int(life.granted.size)) }

pub spec fn lumps_burned_in(lives: [PastLife]) -> Int { lives.sum(life => Int(life.lumps_burned)) }

// A keepsake takes one new memory in each life, so the basket has none that this life's visits have
// used. It has every other heirloom.
pub spec fn is_dealt(basket: [Keepsake], ties: [Tie], visits: Int) -> Bool {
  0 <= visits <= ties.size and are_different(basket) and every tie in ties {
    basket.has(tie.keepsake)
      != ties[ties.size - visits..].any(recent => recent.keepsake == tie.keepsake)
  }
}

pub spec fn are_different(keepsakes: [Keepsake]) -> Bool {
  every at in 0..keepsakes.size {
    every earlier in 0..at { keepsakes[earlier] != keepsakes[at] }
  }
}
