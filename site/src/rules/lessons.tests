expect Lesson.hop.steps() == [:hop]
expect Lesson.loop_the_loop.steps() == [:hop, :flap, :glide, :loop_the_loop]
expect Lesson.twirl.steps() == [:hop, :flap, :whistle, :lullaby, :twirl]
expect Lesson.hide_and_seek.steps() == [:own_name, :your_name, :peekaboo, :fetch, :hide_and_seek]

// These were worked out by hand from README.md's table, so that a slip in `builds_on` shows. The
// sun takes every lesson.
table expected_steps(lesson: Lesson) -> Text {
  :own_name      => "own_name"
  :your_name     => "own_name your_name"
  :cat           => "own_name your_name cat"
  :moon          => "own_name your_name cat moon"
  :hop           => "hop"
  :flap          => "hop flap"
  :glide         => "hop flap glide"
  :peekaboo      => "peekaboo"
  :fetch         => "own_name peekaboo fetch"
  :hide_and_seek => "own_name your_name peekaboo fetch hide_and_seek"
  :tag           => "own_name your_name cat hop flap glide peekaboo fetch hide_and_seek tag"
  :moon_race     => "own_name your_name cat moon hop flap glide peekaboo fetch hide_and_seek tag moon_race"
  :loop_the_loop => "hop flap glide loop_the_loop"
  :whistle       => "whistle"
  :lullaby       => "whistle lullaby"
  :twirl         => "hop flap whistle lullaby twirl"
  :waltz         => "hop flap whistle lullaby twirl waltz"
  :spark         => "spark"
  :smoke_ring    => "spark smoke_ring"
  :juggle        => "spark smoke_ring juggle"
  :fire_wheel    => "hop flap whistle lullaby twirl spark smoke_ring juggle fire_wheel"
  :comet         => "hop flap glide loop_the_loop whistle lullaby twirl waltz spark smoke_ring juggle fire_wheel comet"
  :sunrise       => Lesson.all.map(step => step.name).join(" ")
}

test "every lesson has the steps that were worked out for it" {
  lesson = each(Lesson.all)
  expect lesson.steps().map(step => step.name).join(" ") == expected_steps(lesson)
}

test "the moon race just fits in one life, the comet just doesn't, and the sun takes everything" {
  expect Lesson.moon_race.steps().size == 12
  expect Lesson.comet.steps().size == 13
  expect Lesson.sunrise.steps() == Lesson.all
}

test "each step comes after all that it builds on" {
  steps = each(Lesson.all).steps()
  for at, step in steps {
    expect builds_on(step).all(earlier => steps[..at].has(earlier))
    expect not steps[..at].has(step)
  }
}

test "a lesson has no step that it doesn't need" {
  lesson = each(Lesson.all)
  for step in lesson.beginning() {
    expect lesson.steps().any(later => builds_on(later).has(step))
  }
}
