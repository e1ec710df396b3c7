import ./game
import ./masthead { Masthead }
import ./nest_screen { NestScreen }
import ./rooftop { Rooftop }

// The keeper goes to the nest in their own time, so that the last lesson can be watched first.
var is_nesting = false

view Page() {
  <div class="page dark">
    <Masthead bird={game.bird}/>
    if @is_nesting and game.bird.is_old() {
      <NestScreen on.leave={@is_nesting = false}/>
    } else {
      <Rooftop on.nest={@is_nesting = true}/>
    }
  </div>
}
