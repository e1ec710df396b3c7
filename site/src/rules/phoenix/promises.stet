// What `Phoenix.light` promises. In each, `elder` is the bird whose nest was lit, and `bird` is
// what the fire left.
part of phoenix

// The chronicle gains the life that ended, as it was, with just the keepsakes that were spared.
spec fn entry_for(elder: Phoenix) -> PastLife {
  PastLife {
    name: if elder.memory.knows(:own_name) { some(elder.names.bird) } else { none },
    memory: elder.memory,
    spared: elder.forecast().survivors(),
    granted: elder.promised(),
    lumps_burned: elder.forecast().lumps_burned(),
    visits: elder.visits,
  }
}

// A memory survives exactly when an object tied to it survives the fire.
spec fn knows_just_what_was_spared(bird: Phoenix, elder: Phoenix) -> Bool {
  every lesson: Lesson {
    bird.memory.knows(lesson) == elder.forecast().spared
      .any(piece => piece.thing is :keepsake(keepsake) and elder.memory.links(lesson, keepsake))
  }
}

// A memory is never lost unless all that held it burned.
spec fn loses_only_what_burned(bird: Phoenix, elder: Phoenix) -> Bool {
  every tie in elder.memory.ties {
    bird.memory.ties.has(tie)
      or elder.forecast().burned.any(piece => piece.keepsake() == tie.keepsake)
  }
}

spec fn makes_up_no_memory(bird: Phoenix, elder: Phoenix) -> Bool {
  every tie in bird.memory.ties { elder.memory.ties.has(tie) }
}

// An heirloom catches at 1 less than it did, down to 1, and anything else is as good as new.
spec fn wears_what_was_spared(bird: Phoenix, elder: Phoenix) -> Bool {
  every keepsake: Keepsake {
    bird.piece(keepsake).catches_at
      == if elder.forecast().spares(keepsake) {
        max(1, elder.piece(keepsake).catches_at - 1)
      } else {
        keepsake.catches_at
      }
  }
}

// The guests come to see just the wishes that this fire could grant.
spec fn invites_the_waiting_guests(bird: Phoenix, elder: Phoenix) -> Bool {
  bird.wishes_at_hatching() == elder.wishes()
}

// The jar gets back the lumps that didn't burn, and one more for each wish that was granted.
spec fn refills_the_jar(bird: Phoenix, elder: Phoenix) -> Bool {
  unburned = elder.forecast().spared.count(piece => piece.thing == :lump)
  bird.nest.lumps.is_empty() and bird.jar() == elder.jar() + unburned + elder.promised().size
}

spec fn knows_every_step(bird: Phoenix, wish: Wish) -> Bool {
  wish.lesson.steps().all(step => bird.memory.knows(step))
}
