// The names, games and tricks that a phoenix can learn, and how they build on one another.
import json { Json }

pub type Kind = name | game | trick

// Each lesson comes after all those that it builds on, and a performance goes in this order.
pub table Lesson | title: Str        | kind: Kind {
  own_name       | "Its own name"    | :name
  your_name      | "Your name"       | :name
  cat            | "The cat"         | :name
  moon           | "The moon"        | :name
  hop            | "Hop"             | :trick
  flap           | "Flap"            | :trick
  glide          | "Glide"           | :trick
  peekaboo       | "Peekaboo"        | :game
  fetch          | "Fetch"           | :game
  hide_and_seek  | "Hide and seek"   | :game
  tag            | "Tag"             | :game
  moon_race      | "Race the moon"   | :game
  loop_the_loop  | "Loop the loop"   | :trick
  whistle        | "Whistle"         | :trick
  lullaby        | "Lullaby"         | :trick
  twirl          | "Twirl"           | :trick
  waltz          | "Waltz"           | :trick
  spark          | "Spark"           | :trick
  smoke_ring     | "Smoke ring"      | :trick
  juggle         | "Juggle embers"   | :trick
  fire_wheel     | "Fire wheel"      | :trick
  comet          | "The comet"       | :trick
  sunrise        | "Call up the sun" | :trick
}

pub Lesson is Json

// The lessons that a keeper works toward.
pub const showpieces: List<Lesson> = [:moon_race, :comet, :sunrise]

pub table builds_on(lesson: Lesson) -> List<Lesson> {
  :own_name or :peekaboo or :hop or :whistle or :spark => []
  :your_name     => [:own_name]
  :cat           => [:your_name]
  :moon          => [:cat]
  :flap          => [:hop]
  :glide         => [:flap]
  :fetch         => [:own_name, :peekaboo]
  :hide_and_seek => [:your_name, :fetch]
  :tag           => [:cat, :glide, :hide_and_seek]
  :moon_race     => [:moon, :tag]
  :loop_the_loop => [:glide]
  :lullaby       => [:whistle]
  :twirl         => [:flap, :lullaby]
  :waltz         => [:twirl]
  :smoke_ring    => [:spark]
  :juggle        => [:smoke_ring]
  :fire_wheel    => [:twirl, :juggle]
  :comet         => [:loop_the_loop, :waltz, :fire_wheel]
  :sunrise       => [:moon_race, :comet]
}

const every_beginning: List<List<Lesson>> = Lesson.all.map(find_beginning)

// The steps that lead up to a lesson, in the order that they're performed.
pub fn Lesson.beginning(self) -> List<Lesson> { every_beginning[Int(self)] }

// All of a lesson's steps, of which the last is the lesson itself.
pub fn Lesson.steps(self) -> List<Lesson> { @beginning() + [self] }

fn find_beginning(lesson: Lesson) -> List<Lesson> {
  var needed = builds_on(lesson)
  for _, earlier in reverse Lesson.all {
    if needed.has(earlier) { needed.append(builds_on(earlier)) }
  }

  Lesson.all.filter(step => needed.has(step))
}

// Together these leave only one list that a lesson's steps could be.
fn has_right_steps(lesson: Lesson) -> Bool {
  steps = lesson.steps()
  is_in_order = every at in 1..steps.size { Int(steps[at - 1]) < Int(steps[at]) }
  is_just_what_it_needs = Lesson.all.all(
    step => steps.has(step)
      == (step == lesson or builds_on(lesson).any(earlier => earlier.steps().has(step)))
  )

  is_in_order and is_just_what_it_needs and steps.last() == lesson
}

const lessons_with_right_steps = Lesson.all.filter(has_right_steps)

// A lesson's steps are those of all that it builds on, and then itself, each once and in order.
claim every lesson: Lesson { lessons_with_right_steps.has(lesson) }
