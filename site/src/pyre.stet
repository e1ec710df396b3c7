// Lights the nest, and plays out its fire. The outcome is saved before the first flame is drawn, so
// closing the page partway through changes nothing.
import widgets/dialog
import widgets/toasts
import ./game
import ./rules/fire { Piece }
import ./rules/phoenix { Phoenix }
import ./sound
import ./words { lesson_titles }

pub type Stage = spreading | sinking | hatching | hatched

// `bird` is the phoenix as it was when the nest was lit, and `alight` is what has caught so far.
pub data Blaze { bird: Phoenix, alight: List<Piece> = [], stage: Stage = :spreading }

const overtaken = "The nest was changed in another tab, so it wasn't lit here."

pub var blaze: Blaze? = none

// The bird whose nest was last lit and turned out too cool.
pub var too_cool: Phoenix? = none

pub action light(take bird: Phoenix) {
  skip if running

  fire = bird.forecast()
  if fire.verdict() == :too_fierce { return }
  will_hatch = fire.verdict() == :hatches
  if will_hatch and not await is_sure(bird) { return }
  if not game.light(bird) {
    toasts.show(overtaken, kind: :warning)
    return
  }

  @blaze = Blaze { bird }
  await sleep(1s)
  for count, piece in fire.burned {
    sound.kindle(count)
    if edit @blaze is some(burning) { burning.alight.push(piece) }
    await sleep(420ms)
  }

  enter(if will_hatch { :hatching } else { :sinking })
  await sleep(2.4s)
  if will_hatch {
    enter(:hatched)
    sound.hatch()
  } else {
    @blaze = none
    @too_cool = bird
  }
}

// Until there's a blaze, `light` is asking about the nest as it was.
task withdraw_question {
  restart on game.bird

  if light.running and @blaze is none {
    light.stop()
    toasts.show(overtaken, kind: :warning)
  }
}

pub fn clear() {
  light.stop()
  @blaze = none
  @too_cool = none
}

fn enter(stage: Stage) {
  if edit @blaze is some(burning) { burning.stage = stage }
}

fn is_sure(bird: Phoenix) -> Bool {
  kept = lesson_titles(bird.inheritance().lessons())
  detail = "The chick will keep {kept}. Anything else will be forgotten."
  await dialog.confirm("Let this life end?", detail: detail, accept: "Light it", decline: "Not yet")
}
