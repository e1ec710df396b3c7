import test_tabs { BrowserTab, becomes_true, css, open_tab, wait }
import ./helpers {
  ask_for, caption, choose, is_inside, lifetime, open_game, open_save, teach, thing,
}
import ./rules/keepsakes { Keepsake }
import ./rules/saves { save_of }

with test_tabs

// Asks for a trick, and returns the steps that the picture goes through in the next minute.
fn watch(tab: BrowserTab, trick: Lesson) -> List<Text> {
  ask_for(tab, trick)
  var steps = List<Text>()
  for _ in 0..60 {
    shown = if tab.count(css(".actor")) == 0 {
      none
    } else {
      tab.attribute(css(".actor"), "data-step")
    }

    if shown is some(step) and steps.last() != step { steps.push(step) }

    wait(1s)
  }

  steps
}

table picture_after(visits: Int) -> (Str, Str) {
  1..=2 => ("A phoenix chick on a rooftop", "The chick has been waiting for you.")
  3..=5 => ("A fledgling phoenix on a rooftop", "The phoenix has been waiting for you.")
  6..=9 => ("A full-grown phoenix on a rooftop", "The phoenix is in full plumage, and knows it.")
  else  => ("An old phoenix on a rooftop", "The phoenix has ash in its feathers. There isn't long now.")
}

test "the picture's name and its caption follow the bird's age" {
  set_time_limit(120s)
  tab = open_tab("/")
  for visits in 1..=11 {
    teach(tab, :hop)
    tab.reload()
    (name, words) = picture_after(visits)
    expect tab.name_of(css(".scene")) == name and caption(tab) == words
  }
}

test "a trick that's known is performed from its first step to its last" {
  tab = open_game([(:hop, :bell), (:flap, :shell), (:glide, :top)])
  expect watch(tab, :glide) == ["hop", "flap", "glide"]
  expect caption(tab) == "The phoenix knows every step of “Glide”, and preens."
  expect tab.count(css(".thought")) == 0
  expect lifetime(tab) == "Nameless · Life 1 · Visit 4 of 12"
}

test "the last lesson of all is performed from the very first step" {
  // Four heirlooms each took a lesson in three lives, and this life has had ten visits.
  heirlooms = [Keepsake.bell, :shell, :button, :acorn]
  past =
    List.filled_by(3, life => List.filled_by(4, at => (Lesson.all[life * 4 + at], heirlooms[at])))
  tab = open_game(List.filled_by(10, at => (Lesson.all[12 + at], Keepsake.all[at])), past: past)
  teach(tab, :sunrise)
  expect tab.attribute(css(".actor"), "data-step") == "own_name"
  expect becomes_true(1m, () => tab.count(css(".sunburst")) == 1)
  wait(6s)
  expect tab.has_text(
    css(".caption"),
    "knows all that a phoenix can know, in life 4. You carried it here, Ada",
  )
}

test "the chick hesitates at the first missing step, in the picture and on the map" {
  tab = open_game([], past: [[(:hop, :bell), (:loop_the_loop, :shell)]])
  expect tab.texts(css(".lesson.fragment")) == ["Loop the loop"]
  expect watch(tab, :loop_the_loop) == ["hop"]
  expect tab.texts(css(".thought .missing")) == ["Flap"]
  expect tab.texts(css(".lesson.missing")) == ["Flap"]
  expect tab.count(css(".bird.puzzled")) == 1
  expect tab.texts(css(".lesson-card small")) == ["A trick · knows 2 of 4 steps"]
}

test "a hesitation in a later life doesn't blame the fire for what was never learned" {
  tab = open_game([], past: [[(:hop, :bell)]])
  expect watch(tab, :glide) == ["hop"]
  expect caption(tab) == "The chick hesitates, and looks at you. It has never learned “Flap”."
}

test "teaching the missing step again makes a fragment whole" {
  tab = open_game([], past: [[(:hop, :bell), (:glide, :shell)]])
  choose(tab, :glide)
  tab.click(thing(1))
  expect tab.is_disabled("Practice it")
  teach(tab, :flap)
  expect watch(tab, :glide) == ["hop", "flap", "glide"]
}

test "a visit shows the new step, and then says what it's tied to" {
  tab = open_game([(:hop, :bell)])
  teach(tab, :flap)
  expect caption(tab) == "The chick beats its wings until its feet lift."
  wait(3s)
  expect caption(tab) == "From now on, the cinnamon stick will remind it of “Flap”."
}

test "asking for another trick cuts the first one short" {
  tab = open_game([(:hop, :bell), (:flap, :shell), (:spark, :top)])
  ask_for(tab, :flap)
  expect watch(tab, :smoke_ring) == ["spark"]
  expect tab.has_text(css(".caption"), "It has never learned “Smoke ring”.")
}

test "a name of any width stays in its bubble, and the bubble in the picture" {
  set_time_limit(120s)

  // A grown bird's beak is the nearest to the picture's edge.
  var save = save_of(Keepsake.all[..8].map(thing => (Lesson.own_name, thing)))
  save.names.bird = each("W", "i", "鳳").repeat(16)
  tab = open_save(save)
  choose(tab, :own_name)
  for width in [1280, 340] {
    tab.resize(width, 800)
    tab.click("Ask for it")
    wait(1s)
    bubble = tab.bounding_box(css(".bubble"))
    expect is_inside(tab.bounding_box(css(".bubble span")), bubble)
    expect is_inside(bubble, tab.bounding_box(css(".scene")))

    // It grows upward, and would be cut off at the top of its room.
    expect bubble.y > tab.bounding_box(css(".room")).y
  }
}
