// What a phoenix remembers. A memory exists only as a tie to a keepsake.
import json { Json }
import ./keepsakes { Keepsake }
import ./lessons { Lesson }

pub type LifeNumber = Int where it >= 1

// `life` is the life in which the tie was made.
pub data Tie { lesson: Lesson, keepsake: Keepsake, life: LifeNumber }
pub data Memory { ties: List<Tie> = [] }
pub Memory is Json

// The steps that the bird gets through, and the one that it then hesitates at, if any.
pub data Attempt { performed: List<Lesson>, hesitates_at: Lesson? }

pub fn Memory.knows(self, lesson: Lesson) -> Bool { @ties.any(tie => tie.lesson == lesson) }

pub fn Memory.is_tied_to(self, keepsake: Keepsake) -> Bool {
  @ties.any(tie => tie.keepsake == keepsake)
}

pub fn Memory.links(self, lesson: Lesson, keepsake: Keepsake) -> Bool {
  @ties.any(tie => tie.lesson == lesson and tie.keepsake == keepsake)
}

pub fn Memory.first_tie_to(self, keepsake: Keepsake) -> Tie? {
  @ties.first_where(tie => tie.keepsake == keepsake)
}

// How many fires a keepsake has come through by the given life.
pub fn Memory.fires_survived(self, keepsake: Keepsake, life: LifeNumber) -> Int {
  first_tie = @first_tie_to(keepsake) else return 0
  life - first_tie.life
}

pub fn Memory.lessons(self) -> List<Lesson> {
  claim every lesson: Lesson { result.has(lesson) == @knows(lesson) }

  Lesson.all.filter(lesson => @knows(lesson))
}

pub fn Memory.keepsakes(self) -> List<Keepsake> {
  claim every keepsake: Keepsake { result.has(keepsake) == @is_tied_to(keepsake) }
  claim result.all_distinct(it => it)

  Keepsake.all.filter(keepsake => @is_tied_to(keepsake))
}

pub fn Memory.lessons_in(self, keepsake: Keepsake) -> List<Lesson> {
  claim every lesson: Lesson { result.has(lesson) == @links(lesson, keepsake) }

  Lesson.all.filter(lesson => @links(lesson, keepsake))
}

pub fn Memory.holders_of(self, lesson: Lesson) -> List<Keepsake> {
  claim every keepsake: Keepsake { result.has(keepsake) == @links(lesson, keepsake) }

  Keepsake.all.filter(keepsake => @links(lesson, keepsake))
}

pub fn Memory.links_any(self, lessons: [Lesson], keepsake: Keepsake) -> Bool {
  lessons.any(lesson => @links(lesson, keepsake))
}

// Of the lessons that it knows, the one with the most steps.
pub fn Memory.longest_lesson(self) -> Lesson? {
  claim (result is none) == @ties.is_empty()
  claim if result is some(longest) {
    @knows(longest) and every tie in @ties { tie.lesson.steps().size <= longest.steps().size }
  }

  @lessons().max_by(lesson => lesson.steps().size)
}

// Whether it knows all that leads up to a lesson, and so can learn or practice it.
pub fn Memory.is_ready_for(self, lesson: Lesson) -> Bool {
  lesson.beginning().all(step => @knows(step))
}

// A fragment is a lesson that's remembered, though some of its beginning isn't.
pub fn Memory.is_fragment(self, lesson: Lesson) -> Bool {
  @knows(lesson) and not @is_ready_for(lesson)
}

pub fn Memory.attempt(self, trick: Lesson) -> Attempt {
  spec steps = trick.steps()

  // It performs the whole trick exactly when it knows every step.
  claim (result.performed == steps) == steps.all(step => @knows(step))
  claim (result.hesitates_at is none) == (result.performed == steps)

  // Otherwise it goes through the steps in order, and hesitates at the first that's missing.
  claim result.performed == steps[..result.performed.size]
  claim if result.hesitates_at is some(missing) {
    missing == steps[result.performed.size] and not @knows(missing)
  }

  // It never shows a step that it has forgotten, nor one whose beginning it has.
  claim every step in result.performed { @knows(step) }
  claim every step in result.performed { @is_ready_for(step) }

  all_steps = trick.steps()
  gap = all_steps.find_where(step => not @knows(step))
    else return Attempt { performed: all_steps, hesitates_at: none }

  Attempt { performed: all_steps[..gap], hesitates_at: all_steps[gap] }
}

// What's left when only the `spared` keepsakes come through a fire.
pub fn Memory.carried_by(self, spared: [Keepsake]) -> Memory {
  claim every lesson: Lesson {
    result.knows(lesson) == spared.any(keepsake => @links(lesson, keepsake))
  }

  claim every keepsake: Keepsake {
    result.is_tied_to(keepsake) == (spared.has(keepsake) and @is_tied_to(keepsake))
  }

  claim every keepsake in spared { result.first_tie_to(keepsake) == @first_tie_to(keepsake) } by {
    first_tie_is_kept(@ties, spared, keepsake)
  }

  Memory { ties: @ties.filter(tie => spared.has(tie.keepsake)) }
}

proof fn first_tie_is_kept(ties: [Tie], spared: [Keepsake], keepsake: Keepsake) {
  require spared.has(keepsake)
  claim ties.filter(tie => spared.has(tie.keepsake)).first_where(tie => tie.keepsake == keepsake)
    == ties.first_where(tie => tie.keepsake == keepsake)

  if ties.size > 0 { first_tie_is_kept(ties[..ties.size - 1], spared, keepsake) }
}
