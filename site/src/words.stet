// The game's sentences.
import ./rules/fire { Thing }
import ./rules/keepsakes { Keepsake }
import ./rules/lessons { Lesson }
import ./rules/names { Names }
import ./rules/phoenix { Phoenix }
import ./rules/wishes { Guest }

// What to call the bird at the start of a sentence.
pub fn subject(bird: Phoenix) -> Text {
  bird.name() else if bird.age() <= 2 { "The chick" } else { "The phoenix" }
}

pub fn capitalized(words: Str) -> Text { words[..1].upper_ascii() + words[1..] }

// Joins words as in "a, b and c".
pub fn listed(words: [Text]) -> Text {
  last = words.last() else return ""
  if words.size == 1 { last } else { "{words[..words.size - 1].join(", ")} and {last}" }
}

expect [listed([]), listed(["a"]), listed(["a", "b", "c"])] == ["", "a", "a, b and c"]

pub fn lesson_titles(lessons: [Lesson]) -> Text {
  listed(lessons.map(lesson => "“{lesson.title}”"))
}

pub fn keepsake_titles(keepsakes: [Keepsake]) -> Text {
  listed(keepsakes.map(keepsake => "the {keepsake.title}"))
}

pub fn lumps_of_frankincense(count: Int) -> Text {
  "{count.with_noun("lump", "lumps")} of frankincense"
}

pub fn thing_title(thing: Thing) -> Str {
  match thing {
    :keepsake(keepsake) => keepsake.title
    :lump => "lump of frankincense"
  }
}

pub table blurb(lesson: Lesson) -> Str {
  :own_name      => "Say it softly and often, until the small head turns."
  :your_name     => "If it has a name, then so might you."
  :cat           => "Somebody else lives on this roof, and has been watching."
  :moon          => "The largest thing that it has ever tried to greet."
  :hop           => "Both feet off the perch, and both feet back."
  :flap          => "So that is what those are for."
  :glide         => "The hard part is to stop flapping."
  :peekaboo      => "What goes away can come back. A phoenix ought to know."
  :fetch         => "You throw a date, and most of it is returned."
  :hide_and_seek => "It is not easy to hide when you glow."
  :tag           => "The cat insists that it isn't playing."
  :moon_race     => "Across the whole sky, and the moon gets a head start."
  :loop_the_loop => "For a moment, the city is overhead."
  :whistle       => "One clear note, like a kettle far away."
  :lullaby       => "The tune that you hum when you think that nobody hears."
  :twirl         => "Wings out, and round it goes to its own tune."
  :waltz         => "One, two, three. It prefers to lead."
  :spark         => "It begins as a sneeze."
  :smoke_ring    => "A spark, held in the beak and let out slowly."
  :juggle        => "Three at once, and none on the cat."
  :fire_wheel    => "A twirl with the embers still in the air."
  :comet         => "People in the next town will write it down. No one life is long enough for it."
  :sunrise       => "All that a phoenix can know, in one flight. It takes several lives."
}

// What the bird does for a step, as the rest of a sentence that begins with its name.
pub table deed(step: Lesson, names: Names) -> Text {
  :own_name      | _ => "hears its name, and says it back."
  :your_name     | _ => "looks right at you and says “{names.keeper}”."
  :cat           | _ => "calls “{names.cat}”, who pretends not to hear."
  :moon          | _ => "looks up, and wishes the moon good evening."
  :hop           | _ => "hops, and is astonished to land."
  :flap          | _ => "beats its wings until its feet lift."
  :glide         | _ => "holds still, and lets the air do it."
  :peekaboo      | _ => "is gone! No, there it is."
  :fetch         | _ => "darts after the date and brings it back."
  :hide_and_seek | _ => "hides behind the palm, more or less."
  :tag           | _ => "swoops down and tags {names.cat}."
  :moon_race     | _ => "races the moon across the sky, and wins by a beak."
  :loop_the_loop | _ => "goes up, over and round."
  :whistle       | _ => "whistles one clear note."
  :lullaby       | _ => "sings your own tune back to you."
  :twirl         | _ => "spreads its wings and twirls."
  :waltz         | _ => "waltzes from one end of the perch to the other."
  :spark         | _ => "sneezes a spark."
  :smoke_ring    | _ => "blows a ring of smoke, and then another."
  :juggle        | _ => "keeps three embers in the air."
  :fire_wheel    | _ => "spins inside a wheel of fire."
  :comet         | _ => "becomes a comet, and the whole city looks up."
  :sunrise       | _ => "spreads its wings and calls, and the sun comes up to see who it is."
}

pub table arrival(guest: Guest) -> Str {
  :magpie => "The magpie lands with a clatter"
  :moth   => "The moth is drawn to the glow"
  :owl    => "The owl drops in without a sound"
}

// The caption while nothing else is happening.
pub fn mood(bird: Phoenix) -> Text {
  match bird.age() {
    0 if bird.is_celebrated() => "All twelve wishes are granted! The guests have hung the roof with lanterns, and mean to stay for the whole of this life."
    0 if bird.life() == 1 => "A phoenix has hatched on your roof. It will live for twelve visits, and then burn, and keep only what you save for it."
    0 => "{subject(bird)} is new again, and looks at its keepsakes as if it had seen them before."
    1..=5 => "{subject(bird)} has been waiting for you."
    6..=9 => "{subject(bird)} is in full plumage, and knows it."
    10..=11 => "{subject(bird)} has ash in its feathers. There isn't long now."
    else => "{subject(bird)} is tired, and very warm. It's time to build the nest."
  }
}
