// Where each lesson stands with the bird, as the map of lessons shows it.
import ./lessons { Lesson }
import ./memory { Memory }

pub table Standing | label: Str {
  whole            | "known"
  fragment         | "a fragment"
  ready            | "ready to learn"
  distant          | "out of reach"
  kept             | "kept"
  kept_in_part     | "kept as a fragment"
  lost             | "lost to the fire"
  unknown          | "not known"
}

pub fn standing_of(lesson: Lesson, memory: Memory) -> Standing {
  if memory.knows(lesson) {
    if memory.is_ready_for(lesson) { :whole } else { :fragment }
  } else {
    if memory.is_ready_for(lesson) { :ready } else { :distant }
  }
}

// What a fire does to a lesson, given the memories from before and after it.
pub fn fate_of(lesson: Lesson, before: Memory, after: Memory) -> Standing {
  if after.knows(lesson) {
    if after.is_ready_for(lesson) { :kept } else { :kept_in_part }
  } else {
    if before.knows(lesson) { :lost } else { :unknown }
  }
}
