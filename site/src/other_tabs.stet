// Tabs share one phoenix. This is what a tab does about another that changes it.
import widgets/dialog
import widgets/toasts
import ./game
import ./rules/phoenix { Phoenix }

// A question about a change that can't be undone. `if_overtaken` says that the change wasn't made,
// because another tab changed the bird first.
pub data Question {
  title: Text,
  detail: Text,
  accept: Text,
  decline: Text? = none,
  is_destructive: Bool = false,
  if_overtaken: Text,
}

// Asks about the bird as it is now, and after a yes gives that same bird to `change`, which is one
// of game.stet's. If the bird changes meanwhile, the question is withdrawn. This returns whether
// the change was made.
pub fn ask(question: Question, change: fn(Phoenix) -> Bool) -> Bool {
  seen = copy game.bird
  await race(
    () => await is_sure(question) and report(change(seen), question.if_overtaken),
    () => {
      await until game.bird != seen
      report(false, question.if_overtaken)
    },
  )
}

// Says so if a change wasn't made, and returns whether it was.
pub fn report(was_made: Bool, if_overtaken: Str) -> Bool {
  if not was_made { toasts.show(if_overtaken, kind: :warning) }
  was_made
}

fn is_sure(question: Question) -> Bool {
  await dialog.confirm(
    question.title,
    detail: question.detail,
    accept: question.accept,
    decline: question.decline,
    is_destructive: question.is_destructive,
  )
}
