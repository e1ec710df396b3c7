// Turns what the bird does into a script of poses and captions, for the scene to play.
import ./rules/history { granted_in }
import ./rules/keepsakes { Keepsake }
import ./rules/lessons { Lesson, showpieces }
import ./rules/memory { Memory }
import ./rules/phoenix { Phoenix }
import ./rules/wishes { Guest, Wish }
import ./words { arrival, deed, mood, subject }

pub type Pose = resting | doing(step: Lesson) | hesitating(missing: Lesson)

// The steps that lead up to a trick go by faster than the trick itself, and a hesitation lingers.
pub table Pace | time: Duration {
  quick        | 1.5s
  slow         | 2.6s
  grand        | 5s
}

// `guest` is whoever has come to watch, and `has_gift` says that it's leaving a lump.
pub data Beat {
  pose: Pose,
  caption: Text,
  pace: Pace = :slow,
  guest: Guest? = none,
  has_gift: Bool = false,
}

// The bird never shows a step unless it knows that and all that leads up to it, and never
// hesitates at one that it knows.
pub fn is_true_to(beat: Beat, memory: Memory) -> Bool {
  match beat.pose {
    :resting => true
    :doing(step) => memory.knows(step) and memory.is_ready_for(step)
    :hesitating(missing) => not memory.knows(missing)
  }
}

// What happens when the keeper asks for a trick.
pub fn performance(bird: Phoenix, trick: Lesson) -> List<Beat> {
  spec attempt = bird.memory.attempt(trick)
  claim result.size == attempt.performed.size + 1
  claim every at, step in attempt.performed { result[at].pose == :doing(step) }
  claim result[result.size - 1].pose == match attempt.hesitates_at {
    some(missing) => Pose.hesitating(missing)
    none => Pose.resting
  }

  claim every beat in result { is_true_to(beat, bird.memory) }
  claim if attempt.hesitates_at is some(missing) {
    result[result.size - 1].caption.ends_with(why_missing(bird, missing))
  }

  tried = bird.memory.attempt(trick)
  var beats = tried.performed.map(step => step_beat(bird, step, trick))
  beats.push(match tried.hesitates_at {
    some(missing) => Beat {
      pose: :hesitating(missing),
      caption: hesitation(bird, missing, trick),
      pace: :grand,
    }
    none => Beat {
      pose: :resting,
      caption: "{subject(bird)} knows every step of “{trick.title}”, and preens.",
    }
  })

  beats
}

// What happens on a visit. A showpiece is played from its first step, and anything else by itself.
pub fn visit(bird: Phoenix, lesson: Lesson, keepsake: Keepsake) -> List<Beat> {
  claim every beat in result { is_true_to(beat, bird.memory) }

  // A lesson that has just been taught is shown, and nothing but its own steps.
  claim if lesson.steps().all(step => bird.memory.knows(step)) {
    result.any(beat => beat.pose == :doing(lesson))
  }

  claim every beat in result {
    if beat.pose is :doing(step) { lesson.steps().has(step) }
  }

  shown =
    bird.memory.attempt(lesson).performed.filter(step => showpieces.has(lesson) or step == lesson)
  caption = if lesson == :sunrise {
    "{subject(bird)} knows all that a phoenix can know, in life {bird.life()}. You carried it here, {bird.names.keeper}, a few things at a time."
  } else {
    "From now on, the {keepsake.title} will remind it of “{lesson.title}”."
  }

  shown.map(step => step_beat(bird, step, lesson)) + [Beat { pose: :resting, caption }]
}

// A new chick tries the longest thing that it remembers, whether or not it knows the beginning.
pub fn first_morning(bird: Phoenix) -> List<Beat> {
  claim every beat in result { is_true_to(beat, bird.memory) }
  claim match bird.memory.longest_lesson() {
    some(trick) => result.size > 0 and result[1..] == performance(bird, trick)
    none => result.is_empty()
  }

  trick = bird.memory.longest_lesson() else return []
  caption = "{subject(bird)} shakes off the ash, and sets out to show you “{trick.title}”."
  [Beat { pose: :resting, caption }] + performance(bird, trick)
}

// After the chick's own first try, each guest that had a wish comes to see it. This only shows what
// the fire has already granted.
pub fn guests(bird: Phoenix) -> List<Beat> {
  claim every beat in result { is_true_to(beat, bird.memory) }
  claim result.starts_with(bird.wishes_at_hatching().flat_map(wish => audience(bird, wish)))

  wishes = bird.wishes_at_hatching()
  if wishes.is_empty() { return [] }
  caption = if bird.is_celebrated() {
    mood(bird)
  } else {
    "The guests will be back when the next egg hatches."
  }

  wishes.flat_map(wish => audience(bird, wish)) + [Beat { pose: :resting, caption }]
}

fn audience(bird: Phoenix, wish: Wish) -> List<Beat> {
  spec asked = performance(bird, wish.lesson)
  claim every beat in result { is_true_to(beat, bird.memory) and beat.guest == wish.guest }

  // The guest arrives, and then the chick does just what it would if the keeper had asked.
  claim result.size > asked.size and result[0].pose == :resting
  claim every at, beat in asked { result[at + 1].pose == beat.pose }
  claim result.any(beat => beat.has_gift) == granted_in(bird.past).has(wish)

  guest = wish.guest
  greeting = "{arrival(guest)}, and wishes for “{wish.lesson.title}”."
  var beats: List<Beat> = [Beat { pose: :resting, caption: greeting, guest }]
  beats.append(performance(bird, wish.lesson).map(beat => Beat { ..beat, guest, has_gift: false }))
  if granted_in(bird.past).has(wish) {
    caption = "The {guest.name} has its wish, and leaves a lump of frankincense."
    beats.push(Beat { pose: :resting, caption, guest, has_gift: true })
  }

  beats
}

fn step_beat(bird: Phoenix, step: Lesson, trick: Lesson) -> Beat {
  pace: Pace = if showpieces.has(step) { :grand } else if step == trick { :slow } else { :quick }
  Beat { pose: :doing(step), caption: "{subject(bird)} {deed(step, bird.names)}", pace }
}

fn hesitation(bird: Phoenix, missing: Lesson, trick: Lesson) -> Text {
  reason = why_missing(bird, missing)
  if bird.memory.knows(trick) {
    "{subject(bird)} hesitates. It remembers how “{trick.title}” ends, but not how to get there. {reason}"
  } else {
    "{subject(bird)} hesitates, and looks at you. {reason}"
  }
}

fn why_missing(bird: Phoenix, missing: Lesson) -> Text {
  // It blames the fire exactly when an earlier life knew the lesson.
  claim result.starts_with("It knew ") == any life in bird.past { life.memory.knows(missing) }

  if bird.past.any(life => life.memory.knows(missing)) {
    "It knew “{missing.title}” once, but that went into the fire."
  } else {
    "It has never learned “{missing.title}”."
  }
}
