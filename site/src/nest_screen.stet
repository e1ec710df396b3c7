// The screen for the last night, where the keeper builds the nest.
import ./game
import ./lesson_map { Legend, LessonMap }
import ./nest_board { NestBoard }
import ./nest_panels { FireRules, KeepsakeCard, WarmthGauge, outlook }
import ./rules/keepsakes { Keepsake }
import ./rules/nest { Place }
import ./rules/standing { fate_of }

pub view NestScreen(on.leave) {
  var held: Keepsake? = none

  live bird = game.bird
  live fire = @bird.forecast()
  live inherited = @bird.memory.carried_by(@fire.survivors())

  // The first press picks a keepsake up, and the second puts it down.
  fn press(place: Place) {
    if @held is some(keepsake) {
      game.move(keepsake, place)
      @held = none
    } else {
      @held = @fire.piece_at(place)?.keepsake
    }
  }

  fn shelter(treasure: Keepsake) {
    game.shelter(treasure)
    @held = none
    Window.focus("place-{game.bird.nest.place_of(treasure)}")
  }

  <main class="screen nesting" on.keydown.escape={@held = none}>
    <section class="stage hearth">
      <NestBoard bird={@bird} held={@held} on.press={press(value)}/>
    </section>
    <section class="panel move kindling">
      <WarmthGauge warmth={@fire.warmth()}/>
      <p class="outlook" role="status">{outlook(@bird)}</p>
      <div class="row">
        <button class="ghost" on.click={on.leave()}>"Back to the roof"</button>
      </div>
    </section>
    <section class="panel lessons">
      <h2>"What the chick will know"</h2>
      <LessonMap
        memory={@bird.memory}
        standing={lesson => fate_of(lesson, @bird.memory, @inherited)}
        chosen={if @held is some(keepsake) { @bird.memory.lessons_in(keepsake) } else { [] }}
        on.choose={@held = @bird.memory.holders_of(value).first()}
      />
      <Legend standings={[:kept, :kept_in_part, :lost]}/>
      if @held is some(keepsake) {
        <KeepsakeCard bird={@bird} keepsake={keepsake} on.shelter={shelter(keepsake)}/>
      } else {
        <FireRules/>
      }
    </section>
  </main>
}
