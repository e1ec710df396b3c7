// The lemmas behind what phoenix.stet and its parts promise.
part of phoenix

proof fn lays_each_piece(bird: Phoenix) {
  claim laid_in(bird.nest, worn_in(bird.memory, bird.life()))
    == bird.memory.keepsakes().map(keepsake => bird.piece(keepsake))
}

proof fn has_enough_with_twelve(bird: Phoenix) {
  require bird.memory.keepsakes().size >= 12
  claim can_save_each(worn_in(bird.memory, bird.life()))

  has_a_keepsake_for_each_visit(bird)
  twelve_are_enough(worn_in(bird.memory, bird.life()))
}

// After twelve visits there are keepsakes enough, and night falls early only if there are.
proof fn rebuild_always_works(bird: Phoenix, treasure: Keepsake) {
  spec things = worn_in(bird.memory, bird.life())

  require bird.nest == rebuilt(treasure, things)

  claim bird.pieces() == laid_in(bird.nest, things)
  claim if bird.is_last_night() and bird.memory.is_tied_to(treasure) {
    hatches_and_spares(bird.nest, treasure, things)
  }

  has_a_keepsake_for_each_visit(bird)
  prove if bird.is_last_night() { bird.has_fuel_enough() }
}

// The fire only sorts the pieces, so each still has a place of its own.
proof fn spares_no_keepsake_twice(bird: Phoenix, blaze: Fire) {
  require blaze == fire.burn(bird.pieces())
  claim blaze.spared.filter_map(piece => piece.keepsake()).all_distinct(it => it)

  permutation_distinct(blaze.burned + blaze.spared, bird.pieces(), piece => piece.place)
  fire.spares_each_once(blaze.spared)
}

// The life that ends is one that a save may have, and its heirlooms fit in the next basket.
proof fn can_end_life(bird: Phoenix, ended: PastLife) {
  require ended.memory == bird.memory, ended.name == bird.name()
  require not ended.spared.is_empty(), are_different(ended.spared)
  require every keepsake in ended.spared { bird.memory.is_tied_to(keepsake) }
  claim is_complete(ended)
  claim bird.memory.carried_by(ended.spared).keepsakes().size <= basket_size

  has_a_keepsake_for_each_visit(bird)
  pigeonhole(bird.memory.carried_by(ended.spared).keepsakes(), it => it, bird.memory.keepsakes())
}

proof fn adds_one_life(before: [PastLife], past: [PastLife]) {
  require past.size == before.size + 1, past.starts_with(before)
  claim past[..before.size] == before
  claim every at in 0..before.size { past[..at] == before[..at] }
  claim granted_in(past) == granted_in(before) + past[before.size].granted
}

proof fn inherits_as_foretold(chick: Phoenix, elder: Phoenix) {
  spec blaze = elder.forecast()

  require blaze.verdict() == :hatches, chick.memory == elder.inheritance()

  claim blaze.warmth() >= 30 and blaze.spared.any(piece => piece.thing != :lump)
  claim knows_just_what_was_spared(chick, elder)
  claim loses_only_what_burned(chick, elder)
  claim not chick.memory.ties.is_empty()

  // The nest foretold each wish from the very memory that the chick has.
  claim every wish: Wish {
    (elder.prospect(wish) == :granted) == wish.lesson.steps().all(step => chick.memory.knows(step))
  }

  // A lump that's spared carries no memory.
  prove every lesson: Lesson {
    blaze.survivors().any(keepsake => elder.memory.links(lesson, keepsake)) == blaze.spared.any(
      piece => piece.thing is :keepsake(keepsake) and elder.memory.links(lesson, keepsake)
    )
  }

  // A tie comes through if its keepsake does.
  prove every tie in elder.memory.ties {
    if blaze.spared.any(piece => piece.keepsake() == tie.keepsake) {
      blaze.survivors().has(tie.keepsake)
    }
  }

  prove every tie in elder.memory.ties {
    chick.memory.ties.has(tie) or not blaze.survivors().has(tie.keepsake)
  }

  // The first thing that's spared shows that the chick has a memory.
  prove chick.memory.is_tied_to(blaze.survivors()[0])
}
