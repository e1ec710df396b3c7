// The nest once it's lit.
import icons { Icon }
import ./art/bird { Bird }
import ./art/flames { Flames }
import ./art/lesson_icons { icon_of }
import ./art/nest_art { Egg, Twigs, middle_of }
import ./art/thing_art { ThingArt }
import ./pyre { Blaze }

pub view BurningNest(blaze: Blaze) {
  <svg
    class="nest {blaze.stage.name}"
    viewBox="0 0 100 100"
    role="img"
    aria-label="The nest, alight"
  >
    <g class="twigs"><Twigs/></g>
    for piece in blaze.bird.pieces() key piece.place {
      at = middle_of(piece.place)
      <g
        class="keepsake"
        class.burned={blaze.alight.has(piece)}
        data-keepsake={piece.keepsake()?.name}
        transform="translate({at.x} {at.y})"
      >
        <circle r="7.7"/>
        <g class="thing" transform="scale(0.17)"><ThingArt thing={piece.thing}/></g>
      </g>
    }
    if blaze.stage == :hatched {
      <Hatchling life={blaze.bird.life() + 1}/>
    } else {
      <Bonfire blaze={blaze}/>
    }
    if blaze.stage is :hatching | :hatched { <Smoke blaze={blaze}/> }
  </svg>
}

view Bonfire(blaze: Blaze) {
  <g class="fire">
    <g transform="translate(50 58) scale(1.25)"><Flames/></g>
    for piece in blaze.alight key piece.place {
      at = middle_of(piece.place)
      <g transform="translate({at.x} {at.y})">
        <g transform="translate(0 7) scale({0.7 + F64(piece.heat()) * 0.1})"><Flames/></g>
        <g class="silhouette" transform="scale(0.15)"><ThingArt thing={piece.thing}/></g>
      </g>
    }
  </g>
  <g class="elder" transform="translate(51.5 55) scale(0.062)">
    <Bird age={blaze.bird.age()} life={blaze.bird.life()} gesture={:soaring}/>
  </g>
  <g transform="translate(50 59) scale(0.45)"><g class="egg"><Egg/></g></g>
}

// Each memory that's lost drifts up from the thing that held it.
view Smoke(blaze: Blaze) {
  inherited = blaze.bird.inheritance()

  for piece in blaze.alight key piece.place {
    at = middle_of(piece.place)
    keepsake = piece.keepsake() else continue
    for order, lesson in blaze.bird.memory.lessons_in(keepsake) key lesson {
      if inherited.knows(lesson) { continue }
      <g transform="translate({at.x - 3.0} {at.y - 3.0}) scale(0.25)">
        <g
          class="smoke"
          data-lesson={lesson.name}
          style.animation-delay="{order * 700 + piece.place * 60}ms"
        >
          <Icon name={icon_of(lesson)} width="24" height="24"/>
        </g>
      </g>
    }
  }
}

view Hatchling(life: Int) {
  <g transform="translate(50 59)">
    <g class="hatchling">
      <circle class="glow" cy="-9" r="14"/>
      <g transform="translate(0 -2) scale(0.145)"><Bird age={0} life={life}/></g>
      <path
        fill="#ffe9c2"
        d="M-7.5 -7L-5 -4.5L-2.6 -7L0 -4.5L2.6 -7L5 -4.5L7.5 -7A7.5 7.5 0 0 1 -7.5 -7Z"
      />
    </g>
  </g>
}
