// The days of a life, which end after twelve visits or when the keeper lets night fall.
part of phoenix

pub fn Phoenix.present(self) -> List<Keepsake> {
  claim result.size == if @is_last_night() { 0 } else { 3 }
  claim are_different(result)

  // No heirloom is hidden for a whole life: any that's still unused is there on the twelfth visit.
  claim if @age() == 11 {
    every tie in @memory.ties {
      result.has(tie.keepsake)
        or @memory.ties.any(it => it.keepsake == tie.keepsake and it.life == @life())
    }
  }

  if @is_last_night() { [] } else { @basket[..things_present] }
}

// Spends a visit on a lesson, new or known, and ties it to one of the things that are present.
pub fn Phoenix.visit(edit self, lesson: Lesson, keepsake: Keepsake) {
  spec is_ready = lesson.beginning().all(step => old @memory.knows(step))
  claim succeeds == (not old @is_last_night() and old @present().has(keepsake) and is_ready)
  claim if fails { identical(self, old self) }
  claim if succeeds {
    @visits == old @visits + 1
      and @memory.ties == old @memory.ties + [Tie { lesson, keepsake, life: old @life() }]
  }

  claim @past == old @past and @nest == old @nest and @names == old @names
  claim @is_cut_short == old @is_cut_short

  // A new memory neither mends a keepsake nor wears it.
  claim every other: Keepsake { @piece(other) == old @piece(other) }

  if @is_last_night() { fail Refusal.life_is_over }
  slot = @present().find(keepsake) else fail Refusal.not_present
  if not @memory.is_ready_for(lesson) { fail Refusal.beginning_unknown }
  @memory.ties.push(Tie { lesson, keepsake, life: @life() })
  _ = @basket.swap_remove(slot)
  @visits += 1
}

// Whether it has keepsakes enough to hatch the egg, whichever one of them the keeper saves.
pub fn Phoenix.has_fuel_enough(self) -> Bool {
  claim if @memory.keepsakes().size >= 12 { result } by { has_enough_with_twelve(self) }

  can_save_each(worn_in(@memory, @life()))
}

// Gives up the visits that are left, so that it's the last night.
pub fn Phoenix.let_night_fall(edit self) {
  claim succeeds == (not old @is_last_night() and old @has_fuel_enough())
  claim identical(self, if fails { old self } else { Phoenix { ..old self, is_cut_short: true } })
  claim if succeeds { @is_last_night() and @age() == 12 and @present().is_empty() }

  // It teaches nothing and forgets nothing, and leaves the wishes, the jar and the wear alone.
  claim @memory == old @memory and @wishes() == old @wishes() and @jar() == old @jar()
  claim every keepsake: Keepsake { @piece(keepsake) == old @piece(keepsake) }

  if @is_last_night() { fail Refusal.life_is_over }
  if not @has_fuel_enough() { fail Refusal.too_few_keepsakes }
  @is_cut_short = true
}

// A life of twelve visits ends with 12 to 14 different keepsakes.
pub proof fn has_a_keepsake_for_each_visit(bird: Phoenix) {
  claim bird.visits <= bird.memory.keepsakes().size <= 14

  recent = bird.memory.ties[bird.memory.ties.size - bird.visits..]
  pigeonhole(recent, tie => tie.keepsake, bird.memory.keepsakes())
  pigeonhole(bird.memory.keepsakes(), it => it, recent.map(tie => tie.keepsake) + bird.basket)
}
