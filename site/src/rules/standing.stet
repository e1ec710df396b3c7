// Where each lesson stands with the bird, as the map of lessons shows it.
import ./lessons { Lesson }
import ./memory { Memory }

pub table Standing | label: Str {
  whole            | "known"
  fragment         | "a fragment"
  ready            | "ready to learn"
  distant          | "out of reach"
  kept             | "kept"
  kept_in_part     | "kept as a fragment"
  lost             | "lost to the fire"
  unknown          | "not known"
}

pub fn standing_of(lesson: Lesson, memory: Memory) -> Standing {
  // The map promises a trick exactly when the bird would get through it, and offers a lesson
  // exactly when a visit could teach it.
  claim (result == :whole) == lesson.steps().all(step => memory.knows(step))
  claim (result is :whole | :fragment) == memory.knows(lesson)
  claim (result is :whole | :ready) == lesson.beginning().all(step => memory.knows(step))
  claim result is :whole | :fragment | :ready | :distant

  if memory.knows(lesson) {
    if memory.is_ready_for(lesson) { :whole } else { :fragment }
  } else {
    if memory.is_ready_for(lesson) { :ready } else { :distant }
  }
}

// What a fire does to a lesson, given the memories from before and after it.
pub fn fate_of(lesson: Lesson, before: Memory, after: Memory) -> Standing {
  // Nothing is shown as kept unless the chick has it, and no loss goes unshown.
  claim (result is :kept | :kept_in_part) == after.knows(lesson)
  claim (result == :kept) == lesson.steps().all(step => after.knows(step))
  claim (result == :lost) == (before.knows(lesson) and not after.knows(lesson))
  claim result is :kept | :kept_in_part | :lost | :unknown

  if after.knows(lesson) {
    if after.is_ready_for(lesson) { :kept } else { :kept_in_part }
  } else {
    if before.knows(lesson) { :lost } else { :unknown }
  }
}
