import ./game
import ./masthead { Masthead }
import ./rooftop { Rooftop }

view Page() {
  <div class="page dark">
    <Masthead bird={game.bird}/>
    <Rooftop/>
  </div>
}
