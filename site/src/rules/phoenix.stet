// One phoenix through all of its lives. This says what it is, and what always holds of it. Only its
// parts can change it, and they follow a life in the order that they're listed below.
import json { Json }
import ./basket { basket_size, deal, is_dealt, things_present }
import ./fire { Fire, Piece, Verdict, lump_at }
import ./history { PastLife, granted_in, is_complete, is_lived, lumps_burned_in, lumps_given_in }
import ./keepsakes { Keepsake, are_different }
import ./lessons { Lesson }
import ./lifespan { Age, Visits, visits_in_a_life }
import ./memory { LifeNumber, Memory, Tie }
import ./names { Names }
import ./nest { Lumps, Nest, Place, most_lumps, swapped }
import ./rebuild { can_save_each, hatches_and_spares, rebuilt, twelve_are_enough }
import ./wear { laid_in, worn, worn_in }
import ./wishes { Prospect, Wish, are_all_granted, open_wishes }

part phoenix/visiting, phoenix/nesting, phoenix/forecast, phoenix/hatching
part phoenix/promises, proofs/phoenix

pub type Refusal =
  | life_is_over
  | not_present
  | beginning_unknown
  | not_last_night
  | too_few_keepsakes
  | jar_is_empty
  | too_many_lumps
  | not_a_gap
  | no_lump_there

pub type Phoenix {
  pub readonly memory: Memory,
  pub readonly visits: Visits,
  pub readonly nest: Nest,
  pub readonly past: List<PastLife>,
  pub names: Names,

  // The things that can still take a memory in this life. The first three are present.
  basket: List<Keepsake>,

  // Whether the keeper has let night fall early, and given up the rest of this life's visits.
  pub readonly is_cut_short: Bool = false,
}
  // A saved game that breaks any of these is refused, and no move can break them.
  claim @basket.size + @visits == basket_size
  // allow(slow-guard): The claim above limits the basket and the visits to 14.
  claim is_dealt(@basket, @memory.ties, @visits)
  // allow(slow-guard): Its outer loops are over at most 12 visits.
  claim is_lived(@memory.ties, @visits, @past)
  claim every at in 0..@past.size {
    is_lived(@past[at].memory.ties, @past[at].visits, @past[..at])
  }
  claim every life in @past { is_complete(life) }
  claim every tie in @memory.ties { tie.life <= @past.size + 1 }

  // Night never falls early on a bird that could then be stuck.
  claim if @is_cut_short {
    @visits < visits_in_a_life and can_save_each(worn_in(@memory, @past.size + 1))
  }

  // No lump is burned or laid that wasn't given. They lie only in gaps, and only on the last night.
  claim @nest.lumps.size + lumps_burned_in(@past) <= lumps_given_in(@past)
  claim @nest.lumps.is_empty() or @visits == visits_in_a_life or @is_cut_short
  // allow(slow-guard): A nest has at most 3 lumps.
  claim every tie in @memory.ties { not @nest.lumps.has(@nest.place_of(tie.keepsake)) }

  // Nothing rewrites a life that's over.
  claim every method { @past.starts_with(old @past) }

  // Once it's the last night, it stays so until the egg hatches. No visit ever comes back.
  claim every method {
    if (old @visits == 12 or old @is_cut_short) and @past.size == old @past.size {
      @visits == old @visits and @is_cut_short == old @is_cut_short
    }
  }

pub Phoenix is Json

pub fn Phoenix.new(seed: Int) -> Phoenix {
  claim result.visits == 0 and result.memory.ties.is_empty() and result.past.is_empty()
  claim not result.is_last_night()
  claim result.wishes() == [:your_name, :smoke_ring, :lullaby] and result.jar() == 0

  (basket, heap) = deal(Memory {}, seed)
  Phoenix { memory: Memory {}, visits: 0, nest: heap, past: [], names: Names {}, basket }
}

pub fn Phoenix.life(self) -> LifeNumber { @past.size + 1 }

pub fn Phoenix.age(self) -> Age {
  if @is_cut_short { visits_in_a_life } else { @visits }
}

pub fn Phoenix.is_last_night(self) -> Bool {
  claim result == (@visits == 12 or @is_cut_short)

  @age() == visits_in_a_life
}

// Its name, if it knows it.
pub fn Phoenix.name(self) -> Text? {
  if @memory.knows(:own_name) { @names.bird } else { none }
}

// The life in which it first knew a lesson, if it ever has.
pub fn Phoenix.first_knew(self, lesson: Lesson) -> LifeNumber? {
  spec lives = @past.map(life => life.memory) + [@memory]
  claim every at, known in lives {
    if known.knows(lesson) { result is some(first) and first <= at + 1 }
  }

  claim if result is some(first) { first <= lives.size and lives[first - 1].knows(lesson) }

  if @past.find_where(life => life.memory.knows(lesson)) is some(at) { return at + 1 }
  if @memory.knows(lesson) { @life() } else { none }
}

// How many lumps are in the jar.
pub fn Phoenix.jar(self) -> Int {
  // Every lump that was given is in the jar, is in the nest, or burned in a fire that hatched.
  claim result >= 0 and result + @nest.lumps.size + lumps_burned_in(@past) == lumps_given_in(@past)

  @past.sum(life => Int(life.granted.size))
    - @past.sum(life => Int(life.lumps_burned))
    - @nest.lumps.size
}

// The wishes that are open. Only a hatching changes them, since only that adds to the past.
pub fn Phoenix.wishes(self) -> List<Wish> { open_wishes(granted_in(@past)) }

// The wishes that were open when it hatched, which the guests come to see.
pub fn Phoenix.wishes_at_hatching(self) -> List<Wish> {
  if @past.is_empty() { [] } else { open_wishes(granted_in(@past[..@past.size - 1])) }
}

// Whether the fire that it hatched from granted the twelfth wish.
pub fn Phoenix.is_celebrated(self) -> Bool {
  claim result
    == (are_all_granted(granted_in(@past))
      and not @past.is_empty()
      and not are_all_granted(granted_in(@past[..@past.size - 1])))

  @wishes().is_empty() and not @wishes_at_hatching().is_empty()
}
