// The screen for a visit.
import ./game
import ./lesson_card { LessonCard }
import ./lesson_map { Legend, LessonMap }
import ./nightfall { LetNightFall, Nightfall }
import ./rules/keepsakes { Keepsake }
import ./rules/lessons { Lesson }
import ./rules/standing { standing_of }
import ./rules/wishes { Wish }
import ./scene { Scene }
import ./script
import ./show
import ./visit_form { VisitForm }
import ./wish_list { WishList, progress_toward, wished_steps }

// This is where style.css stacks the panels.
const one_column = "(max-width: 60rem)"

pub view Rooftop(on.nest) {
  var chosen: Lesson? = if game.bird.memory.knows(:own_name) { none } else { :own_name }
  var wish: Wish? = none

  live wished = wished_steps(@wish, game.bird.wishes())

  // A wish stays marked while its steps are chosen and taught.
  fn choose_wish(wanted: Wish?) {
    @wish = wanted
    first_step = @wished.first() else return
    @chosen = none
    Window.scroll_into_view("lesson-{first_step.name}")
  }

  // In one column, the rest of the visit is a long way below the map.
  fn choose(lesson: Lesson) {
    @chosen = lesson
    is_teachable = not game.bird.is_last_night() and game.bird.memory.is_ready_for(lesson)
    if is_teachable and Window.matches_media(one_column) { Window.scroll_into_view("visit") }
  }

  // The choice is cleared, so that the next visit isn't spent on the same lesson by accident.
  fn after_visit(lesson: Lesson, keepsake: Keepsake) {
    @chosen = none
    Window.focus("lesson-{lesson.name}")
    show.play(script.visit(game.bird, lesson, keepsake))
  }

  <main class="screen">
    <section id="stage" class="stage pinned" tabindex="-1">
      <Scene bird={game.bird} wished={@wished}/>
    </section>
    <WishList
      wishes={game.bird.wishes()}
      jar={game.bird.jar()}
      chosen={@wish}
      status={it => progress_toward(it, game.bird.memory)}
      is_promised={_ => false}
      on.choose={choose_wish(value)}
    />
    <section class="panel lessons">
      // This is at the other end of the map from "Teach it", so that it isn't pressed by mistake.
      <header>
        <h2>"Choose a lesson"</h2>
        <LetNightFall/>
      </header>
      <LessonMap
        memory={game.bird.memory}
        standing={lesson => standing_of(lesson, game.bird.memory)}
        chosen={if @chosen is some(lesson) { [lesson] } else { [] }}
        wished={@wished}
        pose={show.pose}
        on.choose={choose(value)}
      />
      <Legend standings={[:whole, :fragment, :ready]}/>
      if @chosen is some(lesson) {
        <LessonCard
          lesson={lesson}
          memory={game.bird.memory}
          on.ask={show.play(script.performance(game.bird, lesson))}
        />
      } else if not @wished.is_empty() {
        <p class="hint">
          "This wish is granted when a chick hatches knowing every marked step, so tie each one to "
          "a thing that the fire will spare."
        </p>
      } else {
        <p class="hint">
          "Each lesson builds on those below it. "
          if game.bird.is_last_night() {
            "Choose one to watch."
          } else {
            "Choose one to teach, to practice or to watch."
          }
        </p>
      }
    </section>
    if game.bird.is_last_night() {
      <Nightfall on.nest={on.nest()}/>
    } else {
      // Each visit starts with a fresh form.
      <VisitForm
        key={(game.bird.life(), game.bird.visits)}
        lesson={@chosen}
        wished={@wished}
        on.visit={after_visit(value.0, value.1)}
      />
    }
  </main>
}
