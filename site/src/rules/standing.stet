// Where each lesson stands with the bird, as the map of lessons shows it.
import ./lessons { Lesson }
import ./memory { Memory }

pub table Standing | label: Str {
  whole            | "known"
  fragment         | "a fragment"
  ready            | "ready to learn"
  distant          | "out of reach"
}

pub fn standing_of(lesson: Lesson, memory: Memory) -> Standing {
  if memory.knows(lesson) {
    if memory.is_ready_for(lesson) { :whole } else { :fragment }
  } else {
    if memory.is_ready_for(lesson) { :ready } else { :distant }
  }
}
