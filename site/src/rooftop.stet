// The screen for a visit.
import ./game
import ./lesson_card { LessonCard }
import ./lesson_map { Legend, LessonMap }
import ./rules/keepsakes { Keepsake }
import ./rules/lessons { Lesson }
import ./rules/standing { standing_of }
import ./scene { Scene }
import ./script
import ./show
import ./visit_form { VisitForm }

// This is where style.css stacks the panels.
const one_column = "(max-width: 60rem)"

pub view Rooftop(on.nest) {
  var chosen: Lesson? = if game.bird.memory.knows(:own_name) { none } else { :own_name }

  // In one column, the rest of the visit is a long way below the map.
  fn choose(lesson: Lesson) {
    @chosen = lesson
    is_teachable = not game.bird.is_old() and game.bird.memory.is_ready_for(lesson)
    if is_teachable and Window.matches_media(one_column) { Window.scroll_into_view("visit") }
  }

  // The choice is cleared, so that the next visit isn't spent on the same lesson by accident.
  fn after_visit(lesson: Lesson, keepsake: Keepsake) {
    @chosen = none
    Window.focus("lesson-{lesson.name}")
    show.play(script.visit(game.bird, lesson, keepsake))
  }

  <main class="screen">
    <section id="stage" class="stage pinned"><Scene bird={game.bird}/></section>
    <section class="panel lessons">
      <h2>"Choose a lesson"</h2>
      <LessonMap
        memory={game.bird.memory}
        standing={lesson => standing_of(lesson, game.bird.memory)}
        chosen={if @chosen is some(lesson) { [lesson] } else { [] }}
        pose={show.pose}
        on.choose={choose(value)}
      />
      <Legend standings={[:whole, :fragment, :ready]}/>
      if @chosen is some(lesson) {
        <LessonCard
          lesson={lesson}
          memory={game.bird.memory}
          on.ask={show.play(script.performance(game.bird, lesson))}
        />
      } else {
        <p class="hint">
          "Each lesson builds on those below it. "
          if game.bird.is_old() {
            "Choose one to watch."
          } else {
            "Choose one to teach, to practice or to watch."
          }
        </p>
      }
    </section>
    if game.bird.is_old() {
      <Nightfall on.nest={on.nest()}/>
    } else {
      // Each visit starts with a fresh form.
      <VisitForm
        key={(game.bird.life(), game.bird.visits)}
        lesson={@chosen}
        on.visit={after_visit(value.0, value.1)}
      />
    }
  </main>
}

view Nightfall(on.nest) {
  <section class="panel move announcement">
    <h2>"The twelve visits are over"</h2>
    <p>
      "Every keepsake goes into the nest. Enough of them must burn to hatch the egg, and the chick "
      "will remember only what's tied to the others. Ask for a last trick first, if you like."
    </p>
    <button class="primary" on.click={on.nest()}>"Build the nest"</button>
  </section>
}
