// The screen for the last night, where the keeper builds the nest.
import ./game
import ./hand { keepers_hand }
import ./lesson_map { Legend, LessonMap }
import ./nest_board { NestBoard }
import ./nest_panels { FireRules, KeepsakeCard, WarmthGauge, outlook }
import ./rules/keepsakes { Keepsake }
import ./rules/standing { fate_of }

pub view NestScreen(on.leave) {
  live hand = keepers_hand()
  live bird = @hand.preview
  live fire = @bird.forecast()
  live inherited = @bird.memory.carried_by(@fire.survivors())

  fn shelter(treasure: Keepsake) {
    game.shelter(treasure)
    @hand.let_go()
    Window.focus("place-{game.bird.nest.place_of(treasure)}")
  }

  <main class="screen nesting" on.keydown.escape={@hand.let_go()}>
    <section class="stage hearth">
      <NestBoard bird={@bird} hand={@hand}/>
    </section>
    <section class="panel move kindling">
      <WarmthGauge warmth={@fire.warmth()}/>
      <p class="outlook" role="status">{outlook(@bird)}</p>
      <div class="row">
        <button class="ghost" on.click={on.leave()}>"Back to the roof"</button>
      </div>
    </section>
    <section class="panel lessons">
      <h2>"What the chick will know"</h2>
      <LessonMap
        memory={@bird.memory}
        standing={lesson => fate_of(lesson, @bird.memory, @inherited)}
        chosen={if @hand.held is some(keepsake) { @bird.memory.lessons_in(keepsake) } else { [] }}
        on.choose={@hand.hold(@bird.memory.holders_of(value).first())}
      />
      <Legend standings={[:kept, :kept_in_part, :lost]}/>
      if @hand.held is some(keepsake) {
        <KeepsakeCard bird={@bird} keepsake={keepsake} on.shelter={shelter(keepsake)}/>
      } else {
        <FireRules/>
      }
    </section>
  </main>
}
