// The picture of the phoenix on its rooftop, with a caption.
import ./art/bird { Bird, Gesture, beak_of }
import ./art/bubbles { MissingThought }
import ./art/celebration { Celebration }
import ./art/garland { Garland }
import ./art/guest_art { Visitor }
import ./art/landscape { Land, Palm, Sky }
import ./art/props { BeakProps, BodyProps, Cat, SkyProps }
import ./rules/lessons { Lesson }
import ./rules/lifespan { Age }
import ./rules/phoenix { Phoenix }
import ./show
import ./words { mood }

table stage_of_life(age: Age) -> Str {
  0..=2 => "A phoenix chick"
  3..=5 => "A fledgling phoenix"
  6..=9 => "A full-grown phoenix"
  else  => "An old phoenix"
}

table gesture_for(step: Lesson) -> Gesture {
  :own_name or :your_name or :cat or :whistle or :lullaby or :smoke_ring or :spark => :calling
  :moon                  => :gazing
  :flap or :fetch or :tag or :moon_race or :loop_the_loop or :juggle => :flapping
  :glide or :twirl or :waltz or :fire_wheel or :comet or :sunrise => :soaring
  :peekaboo              => :hiding
  :hop or :hide_and_seek => :still
}

pub view Scene(bird: Phoenix, wished: [Lesson]) {
  live step = if show.pose is :doing(it) { some(it) } else { none }

  <svg
    class="scene pace-{(show.beat?.pace else :slow).name}"
    viewBox="0 0 800 450"
    role="img"
    aria-label="{stage_of_life(bird.age())} on a rooftop"
  >
    <Sky age={bird.age()}/>
    if @step is some(step) { <SkyProps key={show.beats_played} step={step}/> }
    <Land age={bird.age()}/>
    <Cat is_startled={@step == :tag}/>
    if show.beat is some(beat) and beat.guest is some(guest) {
      <g transform="translate(565 394)">
        <Visitor key={guest} guest={guest} has_gift={beat.has_gift}/>
      </g>
    }
    if bird.is_celebrated() and not show.are_guests_due {
      <Celebration has_fireworks={bird.age() == 0}/>
    }
    <Garland memory={bird.memory} wished={wished}/>
    <g transform="translate(396 319)">
      match show.pose {
        :resting => <Bird age={bird.age()} life={bird.life()}/>
        :doing(current) => <Performing key={show.beats_played} bird={bird} step={current}/>
        :hesitating(missing) => <Hesitating key={show.beats_played} bird={bird} missing={missing}/>
      }
    </g>
    <Palm age={bird.age()}/>
  </svg>
  if show.are_guests_due {
    <button class="small skip" on.click={show.stop()}>"Skip the guests"</button>
  }
  <p class="caption" role="status">{show.beat?.caption else mood(bird)}</p>
}

view Performing(bird: Phoenix, step: Lesson) {
  (x, y) = beak_of(bird.age())

  <g class="actor" data-step={step.name}>
    <BodyProps step={step}/>
    <Bird age={bird.age()} life={bird.life()} gesture={gesture_for(step)}/>
  </g>
  <g transform="translate({x} {y})"><BeakProps step={step} names={bird.names}/></g>
}

view Hesitating(bird: Phoenix, missing: Lesson) {
  (x, y) = beak_of(bird.age())

  <Bird age={bird.age()} life={bird.life()} gesture={:puzzled}/>
  <g transform="translate({x} {y})"><MissingThought missing={missing}/></g>
}
