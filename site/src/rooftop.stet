// The screen for a visit.
import ./game
import ./lesson_map { Legend, LessonMap }
import ./rules/lessons { Lesson }
import ./rules/standing { standing_of }
import ./scene { Scene }

pub view Rooftop() {
  var chosen: Lesson? = none

  <main class="screen">
    <section class="stage"><Scene bird={game.bird}/></section>
    <section class="panel lessons">
      <h2>"Choose a lesson"</h2>
      <LessonMap
        memory={game.bird.memory}
        standing={lesson => standing_of(lesson, game.bird.memory)}
        chosen={@chosen}
        on.choose={@chosen = value}
      />
      <Legend standings={[:whole, :fragment, :ready]}/>
    </section>
  </main>
}
