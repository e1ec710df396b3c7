// The lives that are over, and what a life looks like if it came about by play.
import json { Json }
import ./basket { basket_size }
import ./keepsakes { Keepsake, are_different }
import ./lessons { Lesson }
import ./lifespan { Visits, visits_in_a_life }
import ./memory { Memory, Tie }
import ./nest { Lumps }
import ./wishes { Wish }

// A life that's over. `name` is none if the bird never knew one, and `spared`, `granted` and
// `lumps_burned` are what its fire did.
pub data PastLife {
  name: Text?,
  memory: Memory,
  spared: List<Keepsake>,
  granted: List<Wish> = [],
  lumps_burned: Lumps = 0,
  visits: Visits = visits_in_a_life,
}

pub PastLife is Json

pub fn PastLife.kept(self) -> List<Lesson> {
  claim every lesson: Lesson {
    result.has(lesson) == @spared.any(keepsake => @memory.links(lesson, keepsake))
  }

  @memory.carried_by(@spared).lessons()
}

pub fn PastLife.lost(self) -> List<Lesson> {
  claim every lesson: Lesson {
    result.has(lesson) == (@memory.knows(lesson) and not @kept().has(lesson))
  }

  kept = @kept()
  @memory.lessons().filter(lesson => not kept.has(lesson))
}

pub fn granted_in(lives: [PastLife]) -> List<Wish> {
  claim every wish: Wish {
    result.has(wish) == lives.any(life => life.granted.has(wish))
  }

  lives.flat_map(life => life.granted)
}

// Each granted wish gave one lump of frankincense.
pub spec fn lumps_given_in(lives: [PastLife]) -> Int { lives.sum(life => Int(life.granted.size)) }

pub spec fn lumps_burned_in(lives: [PastLife]) -> Int { lives.sum(life => Int(life.lumps_burned)) }

// Phoenix claims what follows, so it's proved of every move, and tested of every save that's read.

// A chick hatches with just the ties that the last fire spared.
spec fn are_inherited(ties: [Tie], past: [PastLife]) -> Bool {
  if past.is_empty() {
    ties.is_empty()
  } else {
    ties == past[past.size - 1].memory.carried_by(past[past.size - 1].spared).ties
  }
}

// After the lives in `past`, a bird has the ties that were passed on, and then one for each visit.
// Each visit was to a lesson whose beginning it knew by then, and used a different keepsake.
pub spec fn is_lived(ties: [Tie], visits: Int, past: [PastLife]) -> Bool {
  opaque

  0 <= visits <= ties.size
    and are_inherited(ties[..ties.size - visits], past)
    and every at in ties.size - visits..ties.size {
      ties[at].life == past.size + 1
        and ties[at].lesson.beginning().all(step => ties[..at].any(tie => tie.lesson == step))
        and every earlier in ties.size - visits..at { ties[earlier].keepsake != ties[at].keepsake }
    }
}

// A life that's over had no more keepsakes than a basket holds, and its fire spared some of them.
pub spec fn is_complete(life: PastLife) -> Bool {
  opaque

  Keepsake.all.count(keepsake => life.memory.is_tied_to(keepsake)) <= basket_size
    and (life.name is not none) == life.memory.knows(:own_name)
    and not life.spared.is_empty()
    and life.spared.all(keepsake => life.memory.is_tied_to(keepsake))
    and are_different(life.spared)
}
