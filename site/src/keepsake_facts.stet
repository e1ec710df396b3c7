// The two numbers that say how a keepsake behaves in a fire.
import icons { Icon }
import ./rules/fire { Piece }

pub view FireFacts(piece: Piece) {
  <span class="facts">
    <span class="catches"><Icon name={icons.shield}/>"Catches at {piece.catches_at}"</span>
    <span class="gives"><Icon name={icons.flame}/>"Gives {piece.heat()} heat"</span>
  </span>
}
