// The game's sentences.
import ./rules/keepsakes { Keepsake }
import ./rules/lessons { Lesson }
import ./rules/phoenix { Phoenix }

// What to call the bird at the start of a sentence.
pub fn subject(bird: Phoenix) -> Text {
  bird.name() else if bird.visits <= 2 { "The chick" } else { "The phoenix" }
}

// Joins words as in "a, b and c".
pub fn listed(words: [Text]) -> Text {
  last = words.last() else return ""
  if words.size == 1 { last } else { "{words[..words.size - 1].join(", ")} and {last}" }
}

expect [listed([]), listed(["a"]), listed(["a", "b", "c"])] == ["", "a", "a, b and c"]

pub fn lesson_titles(lessons: [Lesson]) -> Text {
  listed(lessons.map(lesson => "“{lesson.title}”"))
}

pub fn keepsake_titles(keepsakes: [Keepsake]) -> Text {
  listed(keepsakes.map(keepsake => "the {keepsake.title}"))
}

pub table blurb(lesson: Lesson) -> Str {
  :own_name      => "Say it softly and often, until the small head turns."
  :your_name     => "If it has a name, then so might you."
  :cat           => "Somebody else lives on this roof, and has been watching."
  :moon          => "The largest thing that it has ever tried to greet."
  :hop           => "Both feet off the perch, and both feet back."
  :flap          => "So that is what those are for."
  :glide         => "The hard part is to stop flapping."
  :peekaboo      => "What goes away can come back. A phoenix ought to know."
  :fetch         => "You throw a date, and most of it is returned."
  :hide_and_seek => "It is not easy to hide when you glow."
  :tag           => "The cat insists that it isn't playing."
  :moon_race     => "Across the whole sky, and the moon gets a head start."
  :loop_the_loop => "For a moment, the city is overhead."
  :whistle       => "One clear note, like a kettle far away."
  :lullaby       => "The tune that you hum when you think that nobody hears."
  :twirl         => "Wings out, and round it goes to its own tune."
  :waltz         => "One, two, three. It prefers to lead."
  :spark         => "It begins as a sneeze."
  :smoke_ring    => "A spark, held in the beak and let out slowly."
  :juggle        => "Three at once, and none on the cat."
  :fire_wheel    => "A twirl with the embers still in the air."
  :comet         => "People in the next town will write it down. No one life is long enough for it."
  :sunrise       => "All that a phoenix can know, in one flight. It takes several lives."
}
