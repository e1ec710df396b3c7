fn remembering(ties: [(Lesson, Keepsake)]) -> Memory {
  Memory { ties: ties.map(((lesson, keepsake)) => Tie { lesson, keepsake, life: 1 }) }
}

test "a trick stops at the first missing step, though later ones are known" {
  memory = remembering([(:hop, :bell), (:glide, :ribbon), (:loop_the_loop, :acorn)])
  expect memory.attempt(:loop_the_loop) == Attempt { performed: [:hop], hesitates_at: :flap }
  expect memory.attempt(:hop) == Attempt { performed: [:hop], hesitates_at: none }
  expect memory.attempt(:waltz).hesitates_at == some(:flap)
  expect memory.attempt(:spark) == Attempt { performed: [], hesitates_at: :spark }
  expect Lesson.all.filter(lesson => memory.is_fragment(lesson)) == [:glide, :loop_the_loop]
}

test "a memory that's tied to two things needs only one of them" {
  memory = remembering([(:hop, :bell), (:hop, :ribbon), (:flap, :bell), (:spark, :acorn)])
  expect memory.holders_of(:hop) == [:ribbon, :bell]
  expect memory.lessons_in(:bell) == [:hop, :flap]
  expect memory.carried_by([:ribbon]).lessons() == [:hop]
  expect memory.carried_by([:bell, :mitten]).lessons() == [:hop, :flap]
  expect memory.carried_by([]).lessons().is_empty()
}

test "no step of a performance is a fragment" (memory: Memory, trick: Lesson) {
  expect memory.attempt(trick).performed.all(step => not memory.is_fragment(step))
}
