// The screen for the fire, and for the hatching that may follow.
import ./burning_nest { BurningNest }
import ./lesson_map { FateMap }
import ./nest_panels { WarmthGauge }
import ./pyre { Blaze }
import ./rules/memory { Memory }
import ./words { keepsake_titles, lesson_titles, subject, thing_title }

fn commentary(blaze: Blaze) -> Text {
  if blaze.stage == :sinking { return "The flames turn blue, and sink back." }
  if blaze.stage == :hatching { return "Something is tapping." }
  latest =
    blaze.alight.last() else return "{subject(blaze.bird)} settles on the egg, and begins to shine."
  "The {thing_title(latest.thing)} catches."
}

pub view FireScreen(blaze: Blaze, on.meet) {
  // A fire that's too cool takes nothing.
  live kept = if blaze.bird.forecast().verdict() == :hatches {
    blaze.bird.inheritance()
  } else {
    blaze.bird.memory
  }

  task bring_into_sight { Window.scroll_into_view("stage") }

  <main class="screen nesting">
    <section id="stage" class="stage hearth"><BurningNest blaze={blaze}/></section>
    <section class="panel move announcement">
      if blaze.stage == :hatched {
        <Hatched inherited={@kept} on.meet={on.meet()}/>
      } else {
        <WarmthGauge warmth={blaze.alight.sum(piece => piece.warmth())}/>
        <p class="commentary">{commentary(blaze)}</p>
      }
    </section>
    <section class="panel lessons" inert>
      <FateMap before={blaze.bird.memory} after={@kept}/>
      <p class="hint">"A memory lives as long as one thing that it's tied to."</p>
    </section>
  </main>
}

view Hatched(inherited: Memory, on.meet) {
  <h2>"The egg has hatched"</h2>
  <p role="status">
    "In the ashes you find {keepsake_titles(inherited.keepsakes())}. "
    "The chick remembers {lesson_titles(inherited.lessons())}."
  </p>
  <button class="primary" autofocus on.click={on.meet()}>"Meet the chick"</button>
}
