// The end of a life's visits, which the keeper can bring forward.
import icons { Icon }
import widgets/dialog
import widgets/toasts
import ./game
import ./rules/fire { warmth_to_hatch }
import ./rules/phoenix { visits_in_a_life }
import ./show

const overtaken = "The phoenix was changed in another tab, so no visit was given up here."

pub view LetNightFall() {
  var is_too_soon = false

  action ask() {
    skip if running

    seen = copy game.bird
    @is_too_soon = not seen.has_fuel_enough()
    if @is_too_soon { return }
    left = (visits_in_a_life - seen.visits).with_noun("visit", "visits")
    detail =
      "This gives up {left} for good. The nest will have only the keepsakes that hold a memory now."
    is_sure = await dialog.confirm(
      "Let night fall?",
      detail: detail,
      accept: "Let it fall",
      decline: "Not yet",
      is_destructive: true,
    )
    if not is_sure { return }
    if not game.let_night_fall(seen) {
      toasts.show(overtaken, kind: :warning)
      return
    }

    show.stop()
    Window.focus("build-the-nest")
  }

  // The refusal and the question are each about the bird as it was when the keeper asked.
  task withdraw {
    restart on game.bird

    @is_too_soon = false
    if ask.running {
      ask.stop()
      toasts.show(overtaken, kind: :warning)
    }
  }

  if not game.bird.is_old() {
    <button class="small" on.click={ask()}><Icon name={icons.sunset}/>"Let night fall"</button>
  }
  if @is_too_soon { <TooSoon on.close={@is_too_soon = false}/> }
}

view TooSoon(on.close) {
  gathered = game.bird.memory.keepsakes().size.with_noun("keepsake", "keepsakes")

  <dialog.Dialog class="book" aria-label="Night can't fall yet" on.close={on.close()}>
    <h2>"Night can't fall yet"</h2>
    <p>
      "The nest would have {gathered}, and that's not enough. Whichever one you save, the others "
      "have to give the egg {warmth_to_hatch} warmth without any frankincense. Spend more visits "
      "first, on things that give plenty of heat. Nine or ten keepsakes usually do."
    </p>
    <footer><button on.click={on.close()}>"Close"</button></footer>
  </dialog.Dialog>
}

pub view Nightfall(on.nest) {
  <section class="panel move announcement">
    <h2>
      if game.bird.is_cut_short { "Night has fallen early" } else { "The twelve visits are over" }
    </h2>
    <p>
      "Every keepsake goes into the nest. Enough of them must burn to hatch the egg, and the chick "
      "will remember only what's tied to the others. Ask for a last trick first, if you like."
    </p>
    <button id="build-the-nest" class="primary" on.click={on.nest()}>"Build the nest"</button>
  </section>
}
