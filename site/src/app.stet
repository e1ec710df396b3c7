import ./game
import ./scene { Scene }

view Page() {
  <main class="dark"><Scene bird={game.bird}/></main>
}
