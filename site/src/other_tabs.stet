// Tabs share one phoenix, and this file is all that a tab does when another changes it. A question
// is asked through `ask`, which withdraws it. Anything else that the page leaves standing about the
// bird gets a line in `catch_up`.
import widgets/dialog
import widgets/toasts
import ./game
import ./hand
import ./nightfall
import ./pyre
import ./rules/moves { can_hold }
import ./rules/phoenix { Phoenix }
import ./show
import ./tips

// Another tab has saved the bird, which this tab last saw as `before`. A tab that was frozen finds
// that out when it next tries to make a change, and may have slept through whole lives.
pub fn catch_up(before: Phoenix) {
  // A performance may be of things that the bird has forgotten, a fire may be from lives ago, a
  // tooltip may be of what has gone, and Undo would erase the other tab's work.
  show.stop()
  if pyre.blaze is not none { pyre.clear() }
  tips.dismiss()
  game.clear_undo()

  // The reason for a refusal may not be true of any other bird.
  if game.bird == before { return }
  nightfall.close_refusal()
  hand.withdraw_notice()

  // Even on the same night, the other tab may have moved a lump, or laid the last that could be
  // laid.
  has_gone = hand.held is some(thing) and not can_hold(game.bird, thing)
  if has_gone or not is_same_night(before, game.bird) { hand.let_go() }
}

// Whether nothing has changed but the nest.
fn is_same_night(take before: Phoenix, now: Phoenix) -> Bool {
  before.restore(now.nest) catch _ { return false }
  before == now
}

// A question about a change that can't be undone. `if_overtaken` says that the change wasn't made,
// because another tab changed the bird first.
pub data Question {
  title: Text,
  detail: Text,
  accept: Text,
  decline: Text? = none,
  is_destructive: Bool = false,
  if_overtaken: Text,
}

// Asks about the bird as it is now, and after a yes gives that same bird to `change`, which is one
// of game.stet's. If the bird changes meanwhile, the question is withdrawn. This returns whether
// the change was made.
pub fn ask(question: Question, change: fn(Phoenix) -> Bool) -> Bool {
  seen = copy game.bird
  await race(
    () => await is_sure(question) and report(change(seen), question.if_overtaken),
    () => {
      await until game.bird != seen
      report(false, question.if_overtaken)
    },
  )
}

// Says so if a change wasn't made, and returns whether it was.
pub fn report(was_made: Bool, if_overtaken: Str) -> Bool {
  if not was_made { toasts.show(if_overtaken, kind: :warning) }
  was_made
}

fn is_sure(question: Question) -> Bool {
  await dialog.confirm(
    question.title,
    detail: question.detail,
    accept: question.accept,
    decline: question.decline,
    is_destructive: question.is_destructive,
  )
}
