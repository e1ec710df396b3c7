// The two numbers that say how a keepsake or a lump behaves in a fire.
import icons { Icon }
import ./rules/keepsakes { Heat }

pub view FireFacts(catches_at: Heat, heat: Heat) {
  <span class="facts">
    <span class="catches"><Icon name={icons.shield}/>"Catches at {catches_at}"</span>
    <span class="gives"><Icon name={icons.flame}/>"Gives {heat} heat"</span>
  </span>
}
