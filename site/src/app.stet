import icons { Icon }
import widgets/dialog
import widgets/toasts
import ./chronicle { Chronicle }
import ./fire_screen { FireScreen }
import ./game
import ./help { Help }
import ./masthead { Masthead }
import ./nest_screen { NestScreen }
import ./other_tabs { Question }
import ./pyre
import ./rooftop { Rooftop }
import ./rules/phoenix { Phoenix }
import ./script
import ./show
import ./sound
import ./tips { Tips }

// Nothing throws the phoenix away, gives up its visits or ends its life, unless the keeper has said
// yes.
claim before game.start_over(_) { dialog.confirm returned true }

claim before Phoenix.let_night_fall(_) { dialog.confirm returned true }

claim before Phoenix.light(bird, _) {
  bird.forecast().verdict() != :hatches or dialog.confirm returned true
}

// A nest that would spare nothing is never lit.
claim before Phoenix.light(bird, _) { bird.forecast().verdict() != :too_fierce }

// No other code can put a new chick in the bird's place, or save over it.
claim never uses Phoenix.new except [game.start_over, game.first_chick]
claim never uses Storage.set except [game.change, sound.toggle]

// Whatever is pressed, in this tab or another, the picture is true to the bird as it is now.
tested claim if show.beat is some(beat) { script.is_true_to(beat, game.bird.memory) }

// A fire is only shown while the saved bird is just as that fire left it.
tested claim if pyre.blaze is some(blaze) {
  game.bird == blaze.bird or (game.bird.visits == 0 and game.bird.life() == blaze.bird.life() + 1)
}

// The keeper goes to the nest in their own time, so that the last lesson can be watched first.
var is_nesting = false

type Book = chronicle | help

var open_book: Book? = none

// Starting over changes this, which clears whatever was chosen or typed for the last bird.
var eggs_found = 0

// While a fire plays out, the page goes on showing the life that it's ending.
live shown = pyre.blaze?.bird else game.bird

task leave_the_nest {
  run while not game.bird.is_last_night()

  @is_nesting = false
}

// The button that leads to another screen is far down a phone's page, and goes when it's pressed.
fn start_from_the_top() {
  Window.focus("title")
  Window.scroll_to("masthead")
}

fn set_nesting(is_wanted: Bool) {
  pyre.clear()
  show.stop()
  @is_nesting = is_wanted
  start_from_the_top()
}

fn meet_chick() {
  pyre.clear()
  start_from_the_top()
  show.play(script.first_morning(game.bird) + script.guests(game.bird))
}

action start_over() {
  skip if running

  question = Question {
    title: "Start over?",
    detail: "This phoenix and its chronicle will be gone for good.",
    accept: "Start over",
    is_destructive: true,
    if_overtaken: "The phoenix was changed in another tab, so it hasn't been erased here.",
  }

  if not await other_tabs.ask(question, seen => game.start_over(seen)) { return }
  pyre.clear()
  show.stop()
  @eggs_found += 1
  @open_book = none
}

view Page() {
  <div class="page dark">
    <Masthead bird={@shown}>
      <Tool label="Chronicle" icon={icons.book_open} on.click={@open_book = :chronicle}/>
      <Tool label="How to play" icon={icons.circle_question_mark} on.click={@open_book = :help}/>
      <Tool
        label="Sound"
        icon={if sound.is_on { icons.volume_2 } else { icons.volume_x }}
        aria-pressed={sound.is_on}
        on.click={sound.toggle()}
      />
    </Masthead>
    if game.is_unreadable {
      <p class="alert warning">
        "The phoenix that was saved here couldn't be read, so this is a new one."
      </p>
    }
    if pyre.blaze is some(blaze) {
      <FireScreen blaze={blaze} on.meet={meet_chick()}/>
    } else if @is_nesting {
      <NestScreen on.leave={set_nesting(false)}/>
    } else {
      <Rooftop key={@eggs_found} on.nest={set_nesting(true)}/>
    }
    match @open_book {
      :chronicle => <Chronicle
        bird={@shown}
        on.close={@open_book = none}
        on.start_over={start_over()}
      />
      :help => <Help on.close={@open_book = none}/>
      none => {}
    }
    <dialog.ConfirmDialog/>
    <toasts.ToastList/>
    <Tips/>
  </div>
}

view Tool(label: Str, icon: icons.Drawing, ...button) {
  <button class="ghost small" aria-label={label} ...>
    <Icon name={icon}/><span class="wide-only">{label}</span>
  </button>
}
