// The fire, and the chick that hatches from it.
part of phoenix

// Lights the nest. If the egg hatches, `seed` deals the next life.
pub fn Phoenix.light(edit self, seed: Int) -> Verdict {
  spec elder = old self
  spec blaze = elder.forecast()
  spec has_hatched = succeeds and result == :hatches

  // The nest can be lit on any last night, and a fire that hatches nothing changes nothing. So a
  // cool nest can always be rebuilt and relit.
  claim succeeds == elder.is_last_night()
  claim if not has_hatched { identical(self, elder) }
  claim if succeeds {
    has_hatched == (blaze.warmth() >= 30 and blaze.spared.any(piece => piece.thing != :lump))
  }

  // The chick begins a new life, with just the memories that the keeper was shown, and never none.
  claim if has_hatched {
    @visits == 0 and not @is_last_night() and @life() == elder.life() + 1
  }

  claim if has_hatched { @memory == elder.inheritance() }
  claim if has_hatched { not @memory.ties.is_empty() }
  claim @names == elder.names

  // promises.stet spells out each of the names below.
  claim if has_hatched { @past == elder.past + [entry_for(elder)] }
  claim if has_hatched { knows_just_what_was_spared(self, elder) }
  claim loses_only_what_burned(self, elder)
  claim makes_up_no_memory(self, elder)
  claim if has_hatched { wears_what_was_spared(self, elder) }
  claim if has_hatched { invites_the_waiting_guests(self, elder) }
  claim if has_hatched { refills_the_jar(self, elder) }

  // A wish is granted exactly when a chick hatches knowing all its steps while it's open. That's
  // just when the nest said that it would be, and never twice.
  spec earlier = granted_in(elder.past)
  spec open = elder.wishes()
  claim every wish: Wish {
    granted_in(@past).has(wish)
      == (earlier.has(wish) or (has_hatched and open.has(wish) and knows_every_step(self, wish)))
  }

  claim if succeeds {
    every wish: Wish {
      granted_in(@past).has(wish)
        == (earlier.has(wish) or (open.has(wish) and elder.prospect(wish) == :granted))
    }
  }

  claim every life in @past[elder.past.size..] {
    life.granted.all_distinct(it => it) and every wish in life.granted { not earlier.has(wish) }
  }

  if not @is_last_night() { fail Refusal.not_last_night }
  burning = @forecast()
  if burning.verdict() == :hatches {
    @hatch(burning.survivors(), @promised(), burning.lumps_burned(), seed)
    proof inherits_as_foretold(self, elder)
  }

  burning.verdict()
}

// Writes this life in the chronicle, and begins the next. Its claims are only for `light`'s proof.
fn Phoenix.hatch(edit self, spared: [Keepsake], granted: [Wish], lumps_burned: Lumps, seed: Int) {
  proved require @is_last_night() and not spared.is_empty() and are_different(spared)
  proved require every keepsake in spared { @memory.is_tied_to(keepsake) }
  proved require lumps_burned <= @nest.lumps.size

  claim granted_in(@past) == granted_in(old @past) + granted
  claim @wishes_at_hatching() == old @wishes()
  claim @nest.lumps.is_empty()
    and @jar() == old @jar() + old @nest.lumps.size - lumps_burned + granted.size
  claim @visits == 0 and not @is_cut_short
  claim @names == old @names and @memory == old @memory.carried_by(spared)
  claim @past
    == old @past + [
      PastLife {
        name: old @name(),
        memory: old @memory,
        spared,
        granted,
        lumps_burned,
        visits: old @visits,
      },
    ]
  claim every keepsake: Keepsake {
    @fires_survived(keepsake)
      == if spared.has(keepsake) { old @fires_survived(keepsake) + 1 } else { 0 }
  }

  ended = PastLife {
    name: @name(),
    memory: @memory,
    spared,
    granted,
    lumps_burned,
    visits: @visits,
  }

  proof can_end_life(self, ended)
  @past.push(ended)
  proof adds_one_life(old @past, @past)
  @memory = @memory.carried_by(spared)
  (@basket, @nest) = deal(@memory, seed)
  @visits = 0
  @is_cut_short = false
}
