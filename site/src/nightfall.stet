// The end of a life's visits, which the keeper can bring forward.
import icons { Icon }
import widgets/dialog
import ./game
import ./other_tabs { Question }
import ./rules/fire { warmth_to_hatch }
import ./rules/lifespan { visits_in_a_life }
import ./show

// Whether the page is saying why night can't fall yet.
var is_too_soon = false

pub fn close_refusal() { @is_too_soon = false }

pub view LetNightFall() {
  action ask() {
    skip if running

    @is_too_soon = not game.bird.has_fuel_enough()
    if @is_too_soon { return }
    left = (visits_in_a_life - game.bird.visits).with_noun("visit", "visits")
    question = Question {
      title: "Let night fall?",
      detail: "This gives up {left} for good. The nest will have only the keepsakes that hold a memory now.",
      accept: "Let it fall",
      decline: "Not yet",
      is_destructive: true,
      if_overtaken: "The phoenix was changed in another tab, so no visit was given up here.",
    }

    if not await other_tabs.ask(question, seen => game.let_night_fall(seen)) { return }
    show.stop()
    Window.focus("build-the-nest")
  }

  if not game.bird.is_last_night() {
    <button class="small" on.click={ask()}><Icon name={icons.sunset}/>"Let night fall"</button>
  }
  if @is_too_soon { <TooSoon on.close={close_refusal()}/> }
}

view TooSoon(on.close) {
  gathered = game.bird.memory.keepsakes().size.with_noun("keepsake", "keepsakes")

  <dialog.Dialog class="book" aria-label="Night can't fall yet" on.close={on.close()}>
    <h2>"Night can't fall yet"</h2>
    <p>
      "The nest would have {gathered}, and that's not enough. Whichever one you save, the others "
      "have to give the egg {warmth_to_hatch} warmth without any frankincense. Spend more visits "
      "first, on things that give plenty of heat. Nine or ten keepsakes usually do."
    </p>
    <footer><button on.click={on.close()}>"Close"</button></footer>
  </dialog.Dialog>
}

pub view Nightfall(on.nest) {
  <section class="panel move announcement">
    <h2>
      if game.bird.is_cut_short { "Night has fallen early" } else { "The twelve visits are over" }
    </h2>
    <p>
      "Every keepsake goes into the nest. Enough of them must burn to hatch the egg, and the chick "
      "will remember only what's tied to the others. Ask for a last trick first, if you like."
    </p>
    <button id="build-the-nest" class="primary" on.click={on.nest()}>"Build the nest"</button>
  </section>
}
