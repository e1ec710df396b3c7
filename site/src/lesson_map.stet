// The map of lessons, which grows from the first ones at the bottom up to the sun.
import icons { Icon }
import ./art/lesson_icons { icon_of }
import ./art/thing_art { ThingIcon }
import ./rules/keepsakes { Keepsake }
import ./rules/lessons { Lesson, builds_on }
import ./rules/memory { Memory }
import ./rules/standing { Standing, fate_of }
import ./script { Pose }

// A lesson's middle, in percent of the map's width and height.
table spot(lesson: Lesson) -> (Int, Int) {
  :sunrise       => (50, 6)
  :moon_race     => (20, 20)
  :comet         => (70, 20)
  :moon          => (10, 37)
  :tag           => (30, 37)
  :loop_the_loop => (50, 37)
  :waltz         => (70, 37)
  :fire_wheel    => (90, 37)
  :cat           => (10, 54)
  :hide_and_seek => (30, 54)
  :glide         => (50, 54)
  :twirl         => (70, 54)
  :juggle        => (90, 54)
  :your_name     => (10, 71)
  :fetch         => (30, 71)
  :flap          => (50, 71)
  :lullaby       => (70, 71)
  :smoke_ring    => (90, 71)
  :own_name      => (10, 88)
  :peekaboo      => (30, 88)
  :hop           => (50, 88)
  :whistle       => (70, 88)
  :spark         => (90, 88)
}

pub view LessonMap(
  memory: Memory,
  standing: fn(Lesson) -> Standing,
  chosen: [Lesson],
  wished: [Lesson],
  pose: Pose = :resting,
  on.choose: Lesson,
) {
  live route = chosen.flat_map(lesson => lesson.steps())

  <div class="map" role="group" aria-label="Lessons">
    <svg class="links" viewBox="0 0 100 100" preserveAspectRatio="none" aria-hidden="true">
      for lesson in Lesson.all {
        for earlier in builds_on(lesson) {
          (from, to) = (spot(earlier), spot(lesson))
          <line
            class={standing(lesson).name}
            class.route={@route.has(lesson)}
            x1={from.0}
            y1={from.1}
            x2={to.0}
            y2={to.1}
          />
        }
      }
    </svg>
    for lesson in Lesson.all {
      <button
        class="plain lesson {standing(lesson).name}"
        class.route={@route.has(lesson)}
        class.wished={wished.has(lesson)}
        class.playing={pose == :doing(lesson)}
        class.missing={pose == :hesitating(lesson)}
        style.left="{spot(lesson).0}%"
        style.top="{spot(lesson).1}%"
        id="lesson-{lesson.name}"
        aria-label="{lesson.title}, {standing(lesson).label}{if wished.has(lesson) { ", a step of the wish" } else { "" }}"
        aria-pressed={chosen.has(lesson)}
        on.click={on.choose(lesson)}
      >
        <span class="disc"><Icon name={icon_of(lesson)}/></span>
        <span class="title">{lesson.title}</span>
        <Holders keepsakes={memory.holders_of(lesson)}/>
      </button>
    }
  </div>
}

// There's room beside a lesson for only two pictures that can be made out, or for one and a count.
view Holders(keepsakes: [Keepsake]) {
  live shown = if keepsakes.size <= 2 { keepsakes.size } else { 1 }

  <span class="holders">
    for keepsake in keepsakes[..@shown] { <ThingIcon thing={:keepsake(keepsake)}/> }
    if keepsakes.size > @shown { <span class="more">"+{keepsakes.size - @shown}"</span> }
  </span>
}

// The map of what a fire does to each lesson.
pub view FateMap(
  before: Memory,
  after: Memory,
  chosen: [Lesson] = [],
  wished: [Lesson] = [],
  on.choose: Lesson,
) {
  <h2>"What comes through the fire"</h2>
  <LessonMap
    memory={before}
    standing={lesson => fate_of(lesson, before, after)}
    chosen={chosen}
    wished={wished}
    on.choose={on.choose(value)}
  />
  <Legend standings={[:kept, :kept_in_part, :lost]}/>
}

pub view Legend(standings: [Standing]) {
  <ul class="legend" aria-hidden="true">
    for standing in standings {
      <li class={standing.name}><span class="disc"></span>{standing.label}</li>
    }
  </ul>
}
