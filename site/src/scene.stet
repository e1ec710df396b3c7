// The picture of the phoenix on its rooftop, with a caption.
import ./art/bird { Bird, beak_of }
import ./art/bubbles { MissingThought }
import ./art/garland { Garland }
import ./art/landscape { Land, Sky }
import ./rules/phoenix { Phoenix, Visits }
import ./script { Pose }
import ./show
import ./words { mood }

table stage_of_life(visits: Visits) -> Str {
  0..=2 => "A phoenix chick"
  3..=5 => "A fledgling phoenix"
  6..=9 => "A full-grown phoenix"
  else  => "An old phoenix"
}

pub view Scene(bird: Phoenix) {
  <svg
    class="scene"
    viewBox="0 0 800 450"
    role="img"
    aria-label="{stage_of_life(bird.visits)} on a rooftop"
  >
    <Sky visits={bird.visits}/>
    <Land visits={bird.visits}/>
    <Garland memory={bird.memory}/>
    <Actor key={show.beats_played} bird={bird} pose={show.pose}/>
  </svg>
  <p class="caption" role="status">{show.beat?.caption else mood(bird)}</p>
}

view Actor(bird: Phoenix, pose: Pose) {
  live beak = beak_of(bird.visits)

  <g transform="translate(396 319)">
    <g class="actor" data-step={if pose is :doing(step) { step.name } else { none }}>
      <Bird
        age={bird.visits}
        life={bird.life()}
        gesture={if pose is :hesitating(_) { :puzzled } else { :still }}
      />
    </g>
    <g transform="translate({@beak.0} {@beak.1})">
      if pose is :hesitating(missing) { <MissingThought missing={missing}/> }
    </g>
  </g>
}
