// The fire, and the chick that hatches from it.
part of phoenix

// Lights the nest. If the egg hatches, `seed` deals the next life.
pub fn Phoenix.light(edit self, seed: Int) -> Verdict {
  spec blaze = old @forecast()
  spec has_hatched = succeeds and result == :hatches

  // The nest can be lit on any last night, and a fire that hatches nothing changes nothing.
  // So a cool nest can always be rebuilt and relit.
  claim succeeds == old @is_last_night()
  claim if not has_hatched { identical(self, old self) }

  claim if succeeds {
    has_hatched == (blaze.warmth() >= 30 and blaze.spared.any(piece => piece.thing != :lump))
  }

  claim if has_hatched {
    @visits == 0 and not @is_last_night() and @life() == old @life() + 1
  }

  // The chronicle gains the life that ended, as it was, with just the keepsakes that were spared.
  spec ended = PastLife {
    name: if old @memory.knows(:own_name) { some(old @names.bird) } else { none },
    memory: old @memory,
    spared: blaze.survivors(),
    granted: old @promised(),
    lumps_burned: blaze.lumps_burned(),
    visits: old @visits,
  }

  claim if has_hatched { @past == old @past + [ended] }
  claim @names == old @names

  // A memory survives exactly when an object tied to it survives the fire.
  claim if has_hatched {
    every lesson: Lesson {
      @memory.knows(lesson) == blaze.spared.any(
        piece => piece.thing is :keepsake(keepsake) and old @memory.links(lesson, keepsake)
      )
    }
  }

  // An heirloom catches at 1 less than it did, down to 1, and anything else is as good as new.
  claim if has_hatched {
    every keepsake: Keepsake {
      @piece(keepsake).catches_at
        == if blaze.spares(keepsake) {
          max(1, old @piece(keepsake).catches_at - 1)
        } else {
          keepsake.catches_at
        }
    }
  }

  // The chick gets just what the keeper was shown beforehand.
  claim if has_hatched { @memory == old @inheritance() }

  // A wish is granted exactly when a chick hatches knowing all its steps while it's open, and
  // that's just when the nest said that it would be.
  claim every wish: Wish {
    granted_in(@past).has(wish)
      == (granted_in(old @past).has(wish)
        or (has_hatched
          and old @wishes().has(wish)
          and wish.lesson.steps().all(step => @memory.knows(step))))
  }

  claim if succeeds {
    every wish: Wish {
      granted_in(@past).has(wish)
        == (granted_in(old @past).has(wish)
          or (old @wishes().has(wish) and old @prospect(wish) == :granted))
    }
  }

  // No wish is granted twice.
  claim every life in @past[old @past.size..] {
    life.granted.all_distinct(it => it)
      and every wish in life.granted { not granted_in(old @past).has(wish) }
  }

  // The guests come to see just the wishes that this fire could grant.
  claim if has_hatched { @wishes_at_hatching() == old @wishes() }

  // The jar gets back the lumps that didn't burn, and one more for each wish that was granted.
  claim if has_hatched {
    @nest.lumps.is_empty()
      and @jar()
        == old @jar() + blaze.spared.count(piece => piece.thing == :lump) + ended.granted.size
  }

  // A memory is never lost unless all that held it burned, and a chick never hatches with nothing.
  claim every tie in old @memory.ties {
    @memory.ties.has(tie) or blaze.burned.any(piece => piece.keepsake() == tie.keepsake)
  }

  claim if has_hatched { not @memory.ties.is_empty() }

  // The fire never makes up a memory.
  claim every tie in @memory.ties { old @memory.ties.has(tie) }

  if not @is_last_night() { fail Refusal.not_last_night }
  burning = @forecast()
  if burning.verdict() == :hatches {
    @hatch(burning.survivors(), @promised(), burning.lumps_burned(), seed)

    // The nest foretold each wish from the very memory that the chick has.
    prove every wish: Wish {
      (old @prospect(wish) == :granted) == wish.lesson.steps().all(step => @memory.knows(step))
    }

    // A lump that's spared carries no memory.
    prove every lesson: Lesson {
      burning.survivors().any(keepsake => old @memory.links(lesson, keepsake))
        == burning.spared.any(
          piece => piece.thing is :keepsake(keepsake) and old @memory.links(lesson, keepsake)
        )
    }

    // A tie comes through if its keepsake does.
    prove every tie in old @memory.ties {
      if burning.spared.any(piece => piece.keepsake() == tie.keepsake) {
        burning.survivors().has(tie.keepsake)
      }
    }

    prove every tie in old @memory.ties {
      @memory.ties.has(tie) or not burning.survivors().has(tie.keepsake)
    }

    // The first thing that's spared shows that the chick has a memory.
    prove @memory.is_tied_to(burning.survivors()[0])
  }

  burning.verdict()
}

fn Phoenix.hatch(edit self, spared: [Keepsake], granted: [Wish], lumps_burned: Lumps, seed: Int) {
  proved require @is_last_night() and not spared.is_empty() and are_different(spared)
  proved require every keepsake in spared { @memory.is_tied_to(keepsake) }
  proved require lumps_burned <= @nest.lumps.size

  claim granted_in(@past) == granted_in(old @past) + granted
  claim @wishes_at_hatching() == old @wishes()
  claim @nest.lumps.is_empty()
    and @jar() == old @jar() + old @nest.lumps.size - lumps_burned + granted.size
  claim @visits == 0 and not @is_cut_short
  claim @names == old @names and @memory == old @memory.carried_by(spared)
  claim @past
    == old @past + [
      PastLife {
        name: old @name(),
        memory: old @memory,
        spared,
        granted,
        lumps_burned,
        visits: old @visits,
      },
    ]
  claim every keepsake: Keepsake {
    @fires_survived(keepsake)
      == if spared.has(keepsake) { old @fires_survived(keepsake) + 1 } else { 0 }
  }

  proof has_a_keepsake_for_each_visit(self)
  proof pigeonhole(@memory.carried_by(spared).keepsakes(), it => it, @memory.keepsakes())
  @past.push(PastLife {
    name: @name(),
    memory: @memory,
    spared,
    granted,
    lumps_burned,
    visits: @visits,
  })

  prove is_complete(@past[@past.size - 1])
  prove @past[..@past.size - 1] == old @past
  prove every at in 0..@past.size - 1 { @past[..at] == (old @past)[..at] }
  prove granted_in(@past) == granted_in(old @past) + granted
  @memory = @memory.carried_by(spared)
  (@basket, @nest) = deal(@memory, seed)
  @visits = 0
  @is_cut_short = false
}
