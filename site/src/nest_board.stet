// The nest, with a button for each place and the things drawn over them, and the jar beside it.
import icons { Icon }
import ./art/bird { Bird }
import ./art/frankincense_art { JarIcon }
import ./art/lesson_icons { icon_of }
import ./art/nest_art { Egg, Twigs, jar_middle, middle_of }
import ./art/thing_art { ThingIcon }
import ./hand
import ./rules/fire { Fire, Piece, Thing, heat_at }
import ./rules/lessons { Lesson }
import ./rules/nest { Place, are_touching, hour_of, is_inner, place_count }
import ./rules/phoenix { Phoenix }
import ./tips
import ./words { lesson_titles, lumps_of_frankincense, thing_title }

fn describe(place: Place, fire: Fire) -> Text {
  hour = if hour_of(place) == 0 { 12 } else { hour_of(place) }
  position = "{if is_inner(place) { "Inner" } else { "Outer" }} ring, {hour} o'clock"
  piece = fire.piece_at(place) else return "{position}: a gap"
  "{position}: {thing_title(piece.thing)}, which {if fire.spared.has(piece) { "is spared" } else { "burns" }}"
}

fn tip(bird: Phoenix, piece: Piece?) -> Text? {
  keepsake = try piece?.keepsake()
  "The {keepsake.title} holds {lesson_titles(bird.memory.lessons_in(keepsake))}"
}

// A keepsake slides from place to place, but one lump can only be told from another by where it is.
fn key_of(piece: Piece) -> (Thing, Place?) {
  (piece.thing, if piece.thing == :lump { some(piece.place) } else { none })
}

pub view NestBoard(bird: Phoenix, wished: [Lesson]) {
  live fire = bird.forecast()

  // A tooltip that a key brought up only makes way for another, and a gap or a lump has none.
  fn uncover(place: Place) {
    if tip(bird, @fire.piece_at(place)) is none { tips.dismiss() }
  }

  <div
    id="nest"
    class="board"
    class.holding={hand.held is not none}
    role="group"
    aria-label="The nest"
  >
    <svg class="weave" viewBox="0 0 100 100" aria-hidden="true">
      <Twigs/>
      <HeatPaths burning={@fire.burned}/>
      <g transform="translate(51.5 55) scale(0.062)">
        <Bird age={bird.age()} life={bird.life()}/>
      </g>
      <g transform="translate(52.5 59) scale(0.45)"><Egg/></g>
    </svg>
    for place in 0..place_count {
      <button
        id="place-{place}"
        class="plain place"
        class.filled={@fire.piece_at(place) is not none}
        style.left="{middle_of(place).x}%"
        style.top="{middle_of(place).y}%"
        aria-label={describe(place, @fire)}
        data-tip={if hand.held is none { tip(bird, @fire.piece_at(place)) } else { none }}
        aria-pressed={hand.held_at == place}
        on.click={hand.press(:place(place))}
        on.pointerdown={hand.grab(:place(place), event.handle)}
        on.pointerenter={uncover(place)}
      >
        heat = heat_at(place, @fire.burned)
        if @fire.piece_at(place) is none and heat > 0 { "{heat} heat" }
      </button>
    }
    <button
      id="jar"
      class="plain jar"
      style.left="{jar_middle.x}%"
      style.top="{jar_middle.y}%"
      aria-label="The jar: {lumps_of_frankincense(bird.jar())}"
      data-tip={if hand.held is none { some("Frankincense") } else { none }}
      aria-pressed={hand.held == :jar_lump}
      on.click={hand.press(:jar)}
      on.pointerdown={hand.grab(:jar, event.handle)}
    >
      <JarIcon lumps={bird.jar()}/>
      <span class="count">"{bird.jar()}"</span>
    </button>
    for piece in bird.pieces() key key_of(piece) {
      is_held = hand.held_at == piece.place
      dragged_to = if is_held { hand.dragged_to } else { none }
      at = dragged_to else middle_of(piece.place)
      lessons = if piece.thing is :keepsake(it) {
        bird.memory.lessons_in(it)
      } else {
        List<Lesson>()
      }
      <div
        id={if piece.thing is :keepsake(it) { it.name } else { "lump-{piece.place}" }}
        class="piece"
        class.spared={@fire.spared.has(piece)}
        class.wished={piece.thing is :keepsake(it) and bird.memory.links_any(wished, it)}
        class.held={is_held}
        class.dragged={dragged_to is not none}
        style.left="{at.x}%"
        style.top="{at.y}%"
      >
        <PieceFace piece={piece} heat={heat_at(piece.place, @fire.burned)} lessons={lessons}/>
      </div>
    }

    // A lump on its way from the jar, or to it, has no place in the nest.
    if hand.held_at is none and hand.dragged_to is some(at) {
      <div class="loose" style.left="{at.x}%" style.top="{at.y}%"><ThingIcon thing={:lump}/></div>
    }
  </div>
}

// A line joins each two places that touch, and glows if heat passes along it.
view HeatPaths(burning: [Piece]) {
  for a in 0..place_count {
    for b in 0..a {
      if not are_touching(a, b) { continue }
      (from, to) = (middle_of(a), middle_of(b))
      <line
        class.hot={burning.any(piece => piece.place == a or piece.place == b)}
        x1={from.x}
        y1={from.y}
        x2={to.x}
        y2={to.y}
      />
    }
  }
}

view PieceFace(piece: Piece, heat: Int, lessons: [Lesson]) {
  <span class="tags">
    for lesson in lessons {
      <span data-lesson={lesson.name}><Icon name={icon_of(lesson)}/></span>
    }
  </span>
  <ThingIcon thing={piece.thing}/>
  <span class="numbers">
    <span class="exposure"><Icon name={icons.shield}/>"{heat}/{piece.catches_at}"</span>
    <span class="output"><Icon name={icons.flame}/>"{piece.heat()}"</span>
  </span>
}
