// The picture of the phoenix on its rooftop.
import ./art/bird { Bird }
import ./art/garland { Garland }
import ./art/landscape { Land, Sky }
import ./rules/phoenix { Phoenix, Visits }

table stage_of_life(visits: Visits) -> Str {
  0..=2 => "A phoenix chick"
  3..=5 => "A fledgling phoenix"
  6..=9 => "A full-grown phoenix"
  else  => "An old phoenix"
}

pub view Scene(bird: Phoenix) {
  <svg
    class="scene"
    viewBox="0 0 800 450"
    role="img"
    aria-label="{stage_of_life(bird.visits)} on a rooftop"
  >
    <Sky visits={bird.visits}/>
    <Land visits={bird.visits}/>
    <Garland memory={bird.memory}/>
    <g transform="translate(396 319)"><Bird age={bird.visits} life={bird.life()}/></g>
  </svg>
}
