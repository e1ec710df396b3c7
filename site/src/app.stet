import widgets/dialog
import widgets/toasts
import ./fire_screen { FireScreen }
import ./game
import ./masthead { Masthead }
import ./nest_screen { NestScreen }
import ./pyre
import ./rooftop { Rooftop }
import ./script
import ./show

// The keeper goes to the nest in their own time, so that the last lesson can be watched first.
var is_nesting = false

task leave_the_nest {
  run while not game.bird.is_old()

  @is_nesting = false
}

fn go_to_nest() {
  show.stop()
  @is_nesting = true
}

fn meet_chick() {
  pyre.clear()
  show.play(script.first_morning(game.bird))
}

view Page() {
  <div class="page dark">
    <Masthead bird={pyre.blaze?.bird else game.bird}/>
    if pyre.blaze is some(blaze) {
      <FireScreen blaze={blaze} on.meet={meet_chick()}/>
    } else if @is_nesting {
      <NestScreen on.leave={@is_nesting = false}/>
    } else {
      <Rooftop on.nest={go_to_nest()}/>
    }
    <dialog.ConfirmDialog/>
    <toasts.ToastList/>
  </div>
}
