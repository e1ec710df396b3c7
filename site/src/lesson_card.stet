// What there is to say about the lesson that's chosen on the map.
import icons { Icon }
import ./rules/lessons { Lesson }
import ./rules/memory { Memory }
import ./rules/standing { standing_of }
import ./words { blurb, keepsake_titles }

fn progress(lesson: Lesson, memory: Memory) -> Text {
  holders = keepsake_titles(memory.holders_of(lesson))
  gap = memory.attempt(lesson).hesitates_at else return "It's tied to {holders}."
  match standing_of(lesson, memory) {
    :fragment => "It's tied to {holders}, but “{gap.title}” is missing from its beginning."
    :distant => "It has to learn “{gap.title}” first."
    else => "It's ready to learn."
  }
}

pub view LessonCard(lesson: Lesson, memory: Memory, on.ask) {
  live steps = lesson.steps()
  live known = @steps.count(step => memory.knows(step))

  <article class="lesson-card">
    <header>
      <h3>{lesson.title}</h3>
      <small>
        "A {lesson.kind.name} · knows {@known} of {@steps.size.with_noun("step", "steps")}"
      </small>
    </header>
    <p class="blurb">{blurb(lesson)}</p>
    <footer>
      <p class="progress">{progress(lesson, memory)}</p>
      <button on.click={on.ask()}><Icon name={icons.play}/>"Ask for it"</button>
    </footer>
  </article>
}
