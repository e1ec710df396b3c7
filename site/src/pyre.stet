// Lights the nest, and plays out its fire. The outcome is saved before the first flame is drawn, so
// closing the page partway through changes nothing.
import ./game
import ./other_tabs { Question }
import ./rules/fire { Piece }
import ./rules/phoenix { Phoenix }
import ./sound
import ./words { lesson_titles }

pub type Stage = spreading | sinking | hatching | hatched

// `bird` is the phoenix as it was when the nest was lit, and `alight` is what has caught so far.
pub data Blaze { bird: Phoenix, alight: List<Piece> = [], stage: Stage = :spreading }

const if_overtaken = "The nest was changed in another tab, so it wasn't lit here."

pub var blaze: Blaze? = none

// The bird whose nest was last lit and turned out too cool.
pub var too_cool: Phoenix? = none

pub action light(take bird: Phoenix) {
  skip if running

  fire = bird.forecast()
  if fire.verdict() == :too_fierce { return }
  will_hatch = fire.verdict() == :hatches
  is_lit = if will_hatch {
    await other_tabs.ask(question_for(bird), _ => game.light(bird))
  } else {
    other_tabs.report(game.light(bird), if_overtaken)
  }

  if not is_lit { return }
  @blaze = Blaze { bird }
  await sleep(1s)
  for count, piece in fire.burned {
    sound.kindle(count)
    if edit @blaze is some(burning) { burning.alight.push(piece) }
    await sleep(420ms)
  }

  enter(if will_hatch { :hatching } else { :sinking })
  await sleep(2.4s)
  if will_hatch {
    enter(:hatched)
    sound.hatch()
  } else {
    @blaze = none
    @too_cool = bird
  }
}

pub fn clear() {
  light.stop()
  @blaze = none
  @too_cool = none
}

fn enter(stage: Stage) {
  if edit @blaze is some(burning) { burning.stage = stage }
}

fn question_for(bird: Phoenix) -> Question {
  kept = lesson_titles(bird.inheritance().lessons())
  Question {
    title: "Let this life end?",
    detail: "The chick will keep {kept}. Anything else will be forgotten.",
    accept: "Light it",
    decline: "Not yet",
    if_overtaken,
  }
}
