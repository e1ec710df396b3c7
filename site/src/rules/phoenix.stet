// One phoenix through all of its lives. Only the functions here can change it.
import json { Json }
import ./basket { basket_size, deal, is_dealt, things_present }
import ./fire { Fire, Piece, Verdict, lump_at }
import ./history { PastLife, granted_in, is_complete, is_lived, lumps_burned_in, lumps_given_in }
import ./keepsakes { Keepsake, are_different }
import ./lessons { Lesson }
import ./lifespan { Age, Visits, visits_in_a_life }
import ./memory { LifeNumber, Memory, Tie }
import ./names { Names }
import ./nest { Lumps, Nest, Place, most_lumps, swapped }
import ./rebuild { can_save_each, hatches_and_spares, rebuilt, twelve_are_enough }
import ./wear { laid_in, worn, worn_in }
import ./wishes { Prospect, Wish, are_all_granted, open_wishes }

part proofs/phoenix

pub type Refusal =
  | life_is_over
  | not_present
  | beginning_unknown
  | not_last_night
  | too_few_keepsakes
  | jar_is_empty
  | too_many_lumps
  | not_a_gap
  | no_lump_there

pub type Phoenix {
  pub readonly memory: Memory,
  pub readonly visits: Visits,
  pub readonly nest: Nest,
  pub readonly past: List<PastLife>,
  pub names: Names,

  // The things that can still take a memory in this life. The first three are present.
  basket: List<Keepsake>,

  // Whether the keeper has let night fall early, and given up the rest of this life's visits.
  pub readonly is_cut_short: Bool = false,
}
  // A saved game that breaks any of these is refused, and no move can break them.
  claim @basket.size + @visits == basket_size
  // allow(slow-guard): The claim above limits the basket and the visits to 14.
  claim is_dealt(@basket, @memory.ties, @visits)
  // allow(slow-guard): Its outer loops are over at most 12 visits.
  claim is_lived(@memory.ties, @visits, @past)
  claim every at in 0..@past.size {
    is_lived(@past[at].memory.ties, @past[at].visits, @past[..at])
  }
  claim every life in @past { is_complete(life) }
  claim every tie in @memory.ties { tie.life <= @past.size + 1 }

  // Night never falls early on a bird that could then be stuck.
  claim if @is_cut_short {
    @visits < visits_in_a_life and can_save_each(worn_in(@memory, @past.size + 1))
  }

  // No lump is burned or laid that wasn't given. They lie only in gaps, and only on the last night.
  claim @nest.lumps.size + lumps_burned_in(@past) <= lumps_given_in(@past)
  claim @nest.lumps.is_empty() or @visits == visits_in_a_life or @is_cut_short
  // allow(slow-guard): A nest has at most 3 lumps.
  claim every tie in @memory.ties { not @nest.lumps.has(@nest.place_of(tie.keepsake)) }

  // Nothing rewrites a life that's over.
  claim every method { @past.starts_with(old @past) }

  // Once it's the last night, it stays so until the egg hatches. No visit ever comes back.
  claim every method {
    if (old @visits == 12 or old @is_cut_short) and @past.size == old @past.size {
      @visits == old @visits and @is_cut_short == old @is_cut_short
    }
  }

pub Phoenix is Json

pub fn Phoenix.new(seed: Int) -> Phoenix {
  claim result.visits == 0 and result.memory.ties.is_empty() and result.past.is_empty()
  claim not result.is_last_night()
  claim result.wishes() == [:your_name, :smoke_ring, :lullaby] and result.jar() == 0

  (basket, heap) = deal(Memory {}, seed)
  Phoenix { memory: Memory {}, visits: 0, nest: heap, past: [], names: Names {}, basket }
}

// So a life of twelve visits ends with 12 to 14 different keepsakes.
pub proof fn has_a_keepsake_for_each_visit(bird: Phoenix) {
  claim bird.visits <= bird.memory.keepsakes().size <= 14

  recent = bird.memory.ties[bird.memory.ties.size - bird.visits..]
  pigeonhole(recent, tie => tie.keepsake, bird.memory.keepsakes())
  pigeonhole(bird.memory.keepsakes(), it => it, recent.map(tie => tie.keepsake) + bird.basket)
}

pub fn Phoenix.life(self) -> LifeNumber { @past.size + 1 }

pub fn Phoenix.age(self) -> Age {
  if @is_cut_short { visits_in_a_life } else { @visits }
}

pub fn Phoenix.is_last_night(self) -> Bool {
  claim result == (@visits == 12 or @is_cut_short)

  @age() == visits_in_a_life
}

// Its name, if it knows it.
pub fn Phoenix.name(self) -> Text? {
  if @memory.knows(:own_name) { @names.bird } else { none }
}

// The life in which it first knew a lesson, if it ever has.
pub fn Phoenix.first_knew(self, lesson: Lesson) -> LifeNumber? {
  spec lives = @past.map(life => life.memory) + [@memory]
  claim every at, known in lives {
    if known.knows(lesson) { result is some(first) and first <= at + 1 }
  }

  claim if result is some(first) { first <= lives.size and lives[first - 1].knows(lesson) }

  if @past.find_where(life => life.memory.knows(lesson)) is some(at) { return at + 1 }
  if @memory.knows(lesson) { @life() } else { none }
}

// How many lumps are in the jar.
pub fn Phoenix.jar(self) -> Int {
  // Every lump that was given is in the jar, is in the nest, or burned in a fire that hatched.
  claim result >= 0 and result + @nest.lumps.size + lumps_burned_in(@past) == lumps_given_in(@past)

  @past.sum(life => Int(life.granted.size))
    - @past.sum(life => Int(life.lumps_burned))
    - @nest.lumps.size
}

// The wishes that are open. Only a hatching changes them, since only that adds to the past.
pub fn Phoenix.wishes(self) -> List<Wish> { open_wishes(granted_in(@past)) }

// The wishes that were open when it hatched, which the guests come to see.
pub fn Phoenix.wishes_at_hatching(self) -> List<Wish> {
  if @past.is_empty() { [] } else { open_wishes(granted_in(@past[..@past.size - 1])) }
}

// Whether the fire that it hatched from granted the twelfth wish.
pub fn Phoenix.is_celebrated(self) -> Bool {
  claim result
    == (are_all_granted(granted_in(@past))
      and not @past.is_empty()
      and not are_all_granted(granted_in(@past[..@past.size - 1])))

  @wishes().is_empty() and not @wishes_at_hatching().is_empty()
}

pub fn Phoenix.present(self) -> List<Keepsake> {
  claim result.size == if @is_last_night() { 0 } else { 3 }
  claim are_different(result)

  // No heirloom is hidden for a whole life: any that's still unused is there on the twelfth visit.
  claim if @age() == 11 {
    every tie in @memory.ties {
      result.has(tie.keepsake)
        or @memory.ties.any(it => it.keepsake == tie.keepsake and it.life == @life())
    }
  }

  if @is_last_night() { [] } else { @basket[..things_present] }
}

// Spends a visit on a lesson, new or known, and ties it to one of the things that are present.
pub fn Phoenix.visit(edit self, lesson: Lesson, keepsake: Keepsake) {
  spec is_ready = lesson.beginning().all(step => old @memory.knows(step))
  claim succeeds == (not old @is_last_night() and old @present().has(keepsake) and is_ready)
  claim if fails { identical(self, old self) }
  claim if succeeds {
    @visits == old @visits + 1
      and @memory.ties == old @memory.ties + [Tie { lesson, keepsake, life: old @life() }]
  }

  claim @past == old @past and @nest == old @nest and @names == old @names
  claim @is_cut_short == old @is_cut_short

  // A new memory neither mends a keepsake nor wears it.
  claim every other: Keepsake { @piece(other) == old @piece(other) }

  if @is_last_night() { fail Refusal.life_is_over }
  slot = @present().find(keepsake) else fail Refusal.not_present
  if not @memory.is_ready_for(lesson) { fail Refusal.beginning_unknown }
  @memory.ties.push(Tie { lesson, keepsake, life: @life() })
  _ = @basket.swap_remove(slot)
  @visits += 1
}

// Whether it has keepsakes enough to hatch the egg, whichever one of them the keeper saves.
pub fn Phoenix.has_fuel_enough(self) -> Bool {
  claim if @memory.keepsakes().size >= 12 { result }

  proof has_a_keepsake_for_each_visit(self)
  proof if @memory.keepsakes().size >= 12 { twelve_are_enough(worn_in(@memory, @life())) }
  can_save_each(worn_in(@memory, @life()))
}

// Gives up the visits that are left, so that it's the last night.
pub fn Phoenix.let_night_fall(edit self) {
  claim succeeds == (not old @is_last_night() and old @has_fuel_enough())
  claim identical(self, if fails { old self } else { Phoenix { ..old self, is_cut_short: true } })
  claim if succeeds { @is_last_night() and @age() == 12 and @present().is_empty() }

  // It teaches nothing and forgets nothing, and leaves the wishes, the jar and the wear alone.
  claim @memory == old @memory and @wishes() == old @wishes() and @jar() == old @jar()
  claim every keepsake: Keepsake { @piece(keepsake) == old @piece(keepsake) }

  if @is_last_night() { fail Refusal.life_is_over }
  if not @has_fuel_enough() { fail Refusal.too_few_keepsakes }
  @is_cut_short = true
}

pub fn Phoenix.move(edit self, keepsake: Keepsake, to: Place) {
  claim @nest.place_of(keepsake) == to
  claim every other: Keepsake {
    other == keepsake
      or old @nest.place_of(other) == to
      or @nest.place_of(other) == old @nest.place_of(other)
  }

  claim identical(self, Phoenix { ..old self, nest: @nest }) and @jar() == old @jar()

  @nest.move(keepsake, to)
}

fn Phoenix.is_gap(self, place: Place) -> Bool {
  not @nest.lumps.has(place) and not @memory.ties.any(tie => @nest.place_of(tie.keepsake) == place)
}

// Why a lump can't be taken from the jar, if it can't.
pub fn Phoenix.lump_refusal(self) -> Refusal? {
  if not @is_last_night() { return :not_last_night }
  if @jar() == 0 { return :jar_is_empty }
  if @nest.lumps.size == most_lumps { :too_many_lumps } else { none }
}

// Takes a lump from the jar, and lays it in a gap.
pub fn Phoenix.lay_lump(edit self, place: Place) {
  spec is_free = not old @pieces().any(piece => piece.place == place)
  claim succeeds
    == (old @is_last_night() and old @jar() > 0 and old @nest.lumps.size < 3 and is_free)
  claim if fails { identical(self, old self) }
  claim if succeeds {
    @nest.lumps == old @nest.lumps + [place] and @jar() == old @jar() - 1
  }

  claim every keepsake: Keepsake { @nest.place_of(keepsake) == old @nest.place_of(keepsake) }
  claim identical(self, Phoenix { ..old self, nest: @nest })

  if @lump_refusal() is some(refusal) { fail refusal }
  if not @is_gap(place) { fail Refusal.not_a_gap }
  @nest.add_lump(place)
}

// Moves a lump, which changes places with any keepsake that was there.
pub fn Phoenix.move_lump(edit self, from: Place, to: Place) {
  claim succeeds == old @nest.lumps.has(from)
  claim if fails or old @nest.lumps.has(to) { identical(self, old self) }
  claim if succeeds and not old @nest.lumps.has(to) {
    @nest.lumps == old @nest.lumps.map(place => if place == from { to } else { place })
      and every keepsake: Keepsake {
        @nest.place_of(keepsake) == swapped(old @nest.place_of(keepsake), from, to)
      }
  }

  claim identical(self, Phoenix { ..old self, nest: @nest }) and @jar() == old @jar()

  if not @nest.lumps.has(from) { fail Refusal.no_lump_there }

  // Lumps are all alike, so swapping two would leave Undo a step that can't be seen.
  if not @nest.lumps.has(to) { @nest.swap(from, to) }
}

// Puts a lump back in the jar.
pub fn Phoenix.return_lump(edit self, from: Place) {
  claim succeeds == old @nest.lumps.has(from)
  claim if fails { identical(self, old self) } else { @jar() == old @jar() + 1 }
  claim every place: Place {
    @nest.lumps.has(place) == (old @nest.lumps.has(place) and place != from)
  }

  claim every keepsake: Keepsake { @nest.place_of(keepsake) == old @nest.place_of(keepsake) }
  claim identical(self, Phoenix { ..old self, nest: @nest })

  if not @nest.lumps.has(from) { fail Refusal.no_lump_there }
  @nest.remove_lump(from)
}

// Puts the nest back as it lay earlier in this last night. One from elsewhere may be refused.
pub fn Phoenix.restore(edit self, earlier: Nest) {
  spec has_enough = earlier.lumps.size <= old @jar() + old @nest.lumps.size
  spec are_in_gaps = every keepsake in old @memory.keepsakes() {
    not earlier.lumps.has(earlier.place_of(keepsake))
  }

  claim succeeds == (old @is_last_night() and has_enough and are_in_gaps)
  claim identical(self, if fails { old self } else { Phoenix { ..old self, nest: earlier } })

  if not @is_last_night() { fail Refusal.not_last_night }
  if earlier.lumps.size > @jar() + @nest.lumps.size { fail Refusal.jar_is_empty }
  if @memory.ties.any(tie => earlier.lumps.has(earlier.place_of(tie.keepsake))) {
    fail Refusal.not_a_gap
  }

  @nest = earlier
}

// Rebuilds the nest so that it hatches the egg and spares `treasure`, with every lump in the jar.
pub fn Phoenix.rebuild(edit self, treasure: Keepsake) {
  // So no bird is ever stuck on its last night, however it was raised.
  claim if @is_last_night() and @memory.is_tied_to(treasure) {
    @forecast().verdict() == :hatches and @forecast().spares(treasure)
  }

  claim identical(self, Phoenix { ..old self, nest: @nest })
  claim @nest.lumps.is_empty() and @jar() == old @jar() + old @nest.lumps.size

  things = worn_in(@memory, @life())
  proof has_a_keepsake_for_each_visit(self)
  prove if @is_last_night() { @has_fuel_enough() }
  @nest = rebuilt(treasure, things)
  prove @pieces() == laid_in(@nest, things)
  prove if @memory.is_tied_to(treasure) { things.any(it => it.keepsake == treasure) }
  prove if @is_last_night() and @memory.is_tied_to(treasure) {
    hatches_and_spares(@nest, treasure, things)
  }
}

pub fn Phoenix.fires_survived(self, keepsake: Keepsake) -> Int {
  claim 0 <= result < @life()

  @memory.fires_survived(keepsake, @life())
}

pub fn Phoenix.piece(self, keepsake: Keepsake) -> Piece {
  claim result.keepsake() == keepsake and result.place == @nest.place_of(keepsake)
  claim result.catches_at <= keepsake.catches_at
  claim if @life() == 1 { result.catches_at == keepsake.catches_at }

  worn(keepsake, @memory, @life()).piece_in(@nest)
}

spec fn Phoenix.has_piece(self, piece: Piece) -> Bool {
  match piece.thing {
    :keepsake(keepsake) => @memory.is_tied_to(keepsake) and piece == @piece(keepsake)
    :lump => @nest.lumps.has(piece.place) and piece.catches_at == 2
  }
}

// Everything that holds a memory is in the nest, with the lumps that were laid, and nothing else
// is.
pub fn Phoenix.pieces(self) -> List<Piece> {
  claim every keepsake: Keepsake {
    result.any(piece => piece.keepsake() == keepsake) == @memory.is_tied_to(keepsake)
  }

  claim every place in @nest.lumps { result.has(lump_at(place)) }
  claim result.count(piece => piece.thing == :lump) == @nest.lumps.size
  claim every piece in result { @has_piece(piece) }
  claim result.all_distinct(piece => piece.place)

  proof lays_each_piece(self)
  laid_in(@nest, worn_in(@memory, @life())) + @nest.lumps.map(lump_at)
}

// The fire that lighting the nest would make.
pub fn Phoenix.forecast(self) -> Fire {
  // Whatever holds a memory either burns or is spared.
  claim every tie in @memory.ties {
    result.burned.any(piece => piece.keepsake() == tie.keepsake)
      or result.spared.any(piece => piece.keepsake() == tie.keepsake)
  }

  // So does each lump.
  claim result.lumps_burned() + result.spared.count(piece => piece.thing == :lump)
    == @nest.lumps.size

  // It's the fire of this very nest, with each keepsake as worn as it is.
  claim every piece in result.burned { @has_piece(piece) }
  claim every piece in result.spared { @has_piece(piece) }

  claim result == fire.burn(@pieces())
  claim are_different(result.survivors())

  blaze = fire.burn(@pieces())

  // The fire only sorts the pieces, so each still has a place of its own.
  proof permutation_distinct(blaze.burned + blaze.spared, @pieces(), piece => piece.place)
  proof fire.spares_each_once(blaze.spared)
  blaze
}

// What the chick would remember, if the nest hatched the egg as it lies.
pub fn Phoenix.inheritance(self) -> Memory { @memory.carried_by(@forecast().survivors()) }

// What lighting the nest as it lies would do for an open wish.
pub fn Phoenix.prospect(self, wish: Wish) -> Prospect {
  spec steps = wish.lesson.steps()
  spec chick = @inheritance()
  claim (result == :no_hatching) == (@forecast().verdict() != :hatches)
  claim if result == :granted { steps.all(step => chick.knows(step)) }
  claim if result is :missing(gap) { steps.first_where(step => not chick.knows(step)) == gap }

  if @forecast().verdict() != :hatches { return :no_hatching }
  if @inheritance().attempt(wish.lesson).hesitates_at is some(gap) {
    :missing(gap)
  } else {
    :granted
  }
}

// The wishes that the nest says would be granted.
fn Phoenix.promised(self) -> List<Wish> {
  claim result.all_distinct(it => it)
  claim every wish: Wish {
    result.has(wish) == (@wishes().has(wish) and @prospect(wish) == :granted)
  }

  prove @wishes().all_distinct(it => it)
  @wishes().filter(wish => @prospect(wish) == :granted)
}

// Lights the nest. If the egg hatches, `seed` deals the next life.
pub fn Phoenix.light(edit self, seed: Int) -> Verdict {
  spec blaze = old @forecast()
  spec has_hatched = succeeds and result == :hatches

  // The nest can be lit on any last night, and a fire that hatches nothing changes nothing.
  // So a cool nest can always be rebuilt and relit.
  claim succeeds == old @is_last_night()
  claim if not has_hatched { identical(self, old self) }

  claim if succeeds {
    has_hatched == (blaze.warmth() >= 30 and blaze.spared.any(piece => piece.thing != :lump))
  }

  claim if has_hatched {
    @visits == 0 and not @is_last_night() and @life() == old @life() + 1
  }

  // The chronicle gains the life that ended, as it was, with just the keepsakes that were spared.
  spec ended = PastLife {
    name: if old @memory.knows(:own_name) { some(old @names.bird) } else { none },
    memory: old @memory,
    spared: blaze.survivors(),
    granted: old @promised(),
    lumps_burned: blaze.lumps_burned(),
    visits: old @visits,
  }

  claim if has_hatched { @past == old @past + [ended] }
  claim @names == old @names

  // A memory survives exactly when an object tied to it survives the fire.
  claim if has_hatched {
    every lesson: Lesson {
      @memory.knows(lesson) == blaze.spared.any(
        piece => piece.thing is :keepsake(keepsake) and old @memory.links(lesson, keepsake)
      )
    }
  }

  // An heirloom catches at 1 less than it did, down to 1, and anything else is as good as new.
  claim if has_hatched {
    every keepsake: Keepsake {
      @piece(keepsake).catches_at
        == if blaze.spares(keepsake) {
          max(1, old @piece(keepsake).catches_at - 1)
        } else {
          keepsake.catches_at
        }
    }
  }

  // The chick gets just what the keeper was shown beforehand.
  claim if has_hatched { @memory == old @inheritance() }

  // A wish is granted exactly when a chick hatches knowing all its steps while it's open, and
  // that's just when the nest said that it would be.
  claim every wish: Wish {
    granted_in(@past).has(wish)
      == (granted_in(old @past).has(wish)
        or (has_hatched
          and old @wishes().has(wish)
          and wish.lesson.steps().all(step => @memory.knows(step))))
  }

  claim if succeeds {
    every wish: Wish {
      granted_in(@past).has(wish)
        == (granted_in(old @past).has(wish)
          or (old @wishes().has(wish) and old @prospect(wish) == :granted))
    }
  }

  // No wish is granted twice.
  claim every life in @past[old @past.size..] {
    life.granted.all_distinct(it => it)
      and every wish in life.granted { not granted_in(old @past).has(wish) }
  }

  // The guests come to see just the wishes that this fire could grant.
  claim if has_hatched { @wishes_at_hatching() == old @wishes() }

  // The jar gets back the lumps that didn't burn, and one more for each wish that was granted.
  claim if has_hatched {
    @nest.lumps.is_empty()
      and @jar()
        == old @jar() + blaze.spared.count(piece => piece.thing == :lump) + ended.granted.size
  }

  // A memory is never lost unless all that held it burned, and a chick never hatches with nothing.
  claim every tie in old @memory.ties {
    @memory.ties.has(tie) or blaze.burned.any(piece => piece.keepsake() == tie.keepsake)
  }

  claim if has_hatched { not @memory.ties.is_empty() }

  // The fire never makes up a memory.
  claim every tie in @memory.ties { old @memory.ties.has(tie) }

  if not @is_last_night() { fail Refusal.not_last_night }
  burning = @forecast()
  if burning.verdict() == :hatches {
    @hatch(burning.survivors(), @promised(), burning.lumps_burned(), seed)

    // The nest foretold each wish from the very memory that the chick has.
    prove every wish: Wish {
      (old @prospect(wish) == :granted) == wish.lesson.steps().all(step => @memory.knows(step))
    }

    // A lump that's spared carries no memory.
    prove every lesson: Lesson {
      burning.survivors().any(keepsake => old @memory.links(lesson, keepsake))
        == burning.spared.any(
          piece => piece.thing is :keepsake(keepsake) and old @memory.links(lesson, keepsake)
        )
    }

    // A tie comes through if its keepsake does.
    prove every tie in old @memory.ties {
      if burning.spared.any(piece => piece.keepsake() == tie.keepsake) {
        burning.survivors().has(tie.keepsake)
      }
    }

    prove every tie in old @memory.ties {
      @memory.ties.has(tie) or not burning.survivors().has(tie.keepsake)
    }

    // The first thing that's spared shows that the chick has a memory.
    prove @memory.is_tied_to(burning.survivors()[0])
  }

  burning.verdict()
}

fn Phoenix.hatch(edit self, spared: [Keepsake], granted: [Wish], lumps_burned: Lumps, seed: Int) {
  proved require @is_last_night() and not spared.is_empty() and are_different(spared)
  proved require every keepsake in spared { @memory.is_tied_to(keepsake) }
  proved require lumps_burned <= @nest.lumps.size

  claim granted_in(@past) == granted_in(old @past) + granted
  claim @wishes_at_hatching() == old @wishes()
  claim @nest.lumps.is_empty()
    and @jar() == old @jar() + old @nest.lumps.size - lumps_burned + granted.size
  claim @visits == 0 and not @is_cut_short
  claim @names == old @names and @memory == old @memory.carried_by(spared)
  claim @past
    == old @past + [
      PastLife {
        name: old @name(),
        memory: old @memory,
        spared,
        granted,
        lumps_burned,
        visits: old @visits,
      },
    ]
  claim every keepsake: Keepsake {
    @fires_survived(keepsake)
      == if spared.has(keepsake) { old @fires_survived(keepsake) + 1 } else { 0 }
  }

  proof has_a_keepsake_for_each_visit(self)
  proof pigeonhole(@memory.carried_by(spared).keepsakes(), it => it, @memory.keepsakes())
  @past.push(PastLife {
    name: @name(),
    memory: @memory,
    spared,
    granted,
    lumps_burned,
    visits: @visits,
  })

  prove is_complete(@past[@past.size - 1])
  prove @past[..@past.size - 1] == old @past
  prove every at in 0..@past.size - 1 { @past[..at] == (old @past)[..at] }
  prove granted_in(@past) == granted_in(old @past) + granted
  @memory = @memory.carried_by(spared)
  (@basket, @nest) = deal(@memory, seed)
  @visits = 0
  @is_cut_short = false
}
