// The screen for the last night, where the keeper builds the nest.
import ./game
import ./hand
import ./lesson_map { FateMap }
import ./nest_board { NestBoard }
import ./nest_panels { FireRules, KeepsakeCard, LumpCard, WarmthGauge, outlook }
import ./pyre
import ./rules/keepsakes { Keepsake }
import ./rules/moves { Held, can_hold }
import ./rules/wishes { Wish }
import ./wish_list { WishList, foretell, wished_steps }

const fizzle_notice = "The fire went out before the egg could hatch, and nothing was harmed. Rebuild the nest, and light it again."

pub view NestScreen(on.leave) {
  live bird = hand.preview
  live fire = @bird.forecast()
  live has_fizzled = pyre.too_cool == @bird

  var wish: Wish? = none
  live wished = wished_steps(@wish, @bird.wishes())

  // Unlike `has_fizzled`, this doesn't turn true again when a move is taken back.
  var is_back_from_fire = pyre.too_cool == game.bird

  // During a drag, the nest that's shown isn't the one that would be lit.
  live can_light = hand.dragged_to is none and @fire.verdict() != :too_fierce

  // A rebuild is proved to hatch the egg and spare any such keepsake, so it's offered for no other.
  tested claim if hand.held is some(:keepsake(treasure)) {
    game.bird.is_last_night() and game.bird.memory.is_tied_to(treasure)
  }

  // So the only move that's ever refused is a lump's, for want of a gap.
  tested claim if hand.held is some(thing) { can_hold(game.bird, thing) }

  task let_go_on_leaving {
    on_exit(() => hand.let_go())
    await until false
  }

  fn rebuild(treasure: Keepsake) {
    game.rebuild(treasure)
    hand.let_go()
    Window.focus("place-{game.bird.nest.place_of(treasure)}")
  }

  fn undo() {
    hand.let_go()
    game.undo_move()
  }

  <main class="screen nesting" on.keydown.escape={hand.let_go()}>
    <section class="stage hearth">
      <NestBoard bird={@bird} wished={@wished}/>
    </section>
    <WishList
      wishes={@bird.wishes()}
      chosen={@wish}
      status={it => foretell(@bird.prospect(it))}
      is_promised={it => @bird.prospect(it) == :granted}
      on.choose={@wish = value}
    />
    <section class="panel move kindling">
      <WarmthGauge warmth={@fire.warmth()}/>
      <div id="outlook" class="messages">
        <p class="outlook" role="status">
          {if @has_fizzled { fizzle_notice } else { outlook(@bird) }}
        </p>
        if hand.notice is some(notice) {
          <p key={hand.refusals} class="notice" role="alert">{notice}</p>
        }
      </div>
      <div class="row">
        <button class="ghost" on.click={on.leave()}>"Back to the roof"</button>
        <button disabled={not game.can_undo} on.click={undo()}>"Undo"</button>
        <button
          class="primary"
          disabled={not @can_light}
          autofocus={@is_back_from_fire}
          on.click={pyre.light(game.bird)}
        >
          if @has_fizzled { "Light it again" } else { "Light the nest" }
        </button>
      </div>
    </section>
    <section class="panel lessons">
      <FateMap
        before={@bird.memory}
        after={@bird.inheritance()}
        chosen={
          if hand.held is some(:keepsake(keepsake)) {
            @bird.memory.lessons_in(keepsake)
          } else {
            []
          }
        }
        wished={@wished}
        on.choose={hand.hold(@bird.memory.holders_of(value).first().map(it => Held.keepsake(it)))}
      />
      if hand.held is some(:keepsake(keepsake)) {
        <KeepsakeCard bird={@bird} keepsake={keepsake} on.rebuild={rebuild(keepsake)}/>
      } else if hand.held is not none {
        <LumpCard is_laid={hand.held != :jar_lump}/>
      } else {
        <FireRules has_lumps={@bird.jar() + @bird.nest.lumps.size > 0}/>
      }
    </section>
  </main>
}
