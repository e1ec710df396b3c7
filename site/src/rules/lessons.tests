expect Lesson.hop.steps() == [:hop]
expect Lesson.loop_the_loop.steps() == [:hop, :flap, :glide, :loop_the_loop]
expect Lesson.twirl.steps() == [:hop, :flap, :whistle, :lullaby, :twirl]
expect Lesson.hide_and_seek.steps() == [:own_name, :your_name, :peekaboo, :fetch, :hide_and_seek]

test "the moon race just fits in one life, the comet just doesn't, and the sun takes everything" {
  expect Lesson.moon_race.steps().size == 12
  expect Lesson.comet.steps().size == 13
  expect Lesson.sunrise.steps() == Lesson.all
}

test "each step comes after all that it builds on" {
  steps = each(Lesson.all).steps()
  for at, step in steps {
    expect builds_on(step).all(earlier => steps[..at].has(earlier))
    expect not steps[..at].has(step)
  }
}

test "a lesson has no step that it doesn't need" {
  lesson = each(Lesson.all)
  for step in lesson.beginning() {
    expect lesson.steps().any(later => builds_on(later).has(step))
  }
}
