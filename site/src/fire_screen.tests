import test_tabs { css, wait }
import ./helpers { burn_too_cool, caption, lifetime, light, move, open_nest, place, stored, warmth }
import ./rules/hours { inner, outer }
import ./rules/nest { place_count }

with test_tabs

test "the fire spreads, the egg hatches, and the chick has just the memories that were spared" {
  tab = open_nest()
  light(tab)
  wait(1.2s)
  expect tab.texts(css(".commentary")) == ["The cinnamon stick catches."]
  expect warmth(tab) == 6
  wait(10s)
  expect tab.count(css(".keepsake.burned")) == 8
  expect tab.has_text(
    css(".move"),
    "the ribbon, the ball of yarn, the seashell and the brass bell.",
  )
  expect tab.has_text(css(".move"), "“Its own name”, “Hop”, “Glide” and “Loop the loop”.")
  tab.click("Meet the chick")
  expect lifetime(tab) == "Ember · Life 2 · Visit 1 of 12"
  expect tab.texts(css(".lesson.whole")) == ["Its own name", "Hop"]
  expect tab.texts(css(".lesson.fragment")) == ["Glide", "Loop the loop"]
  expect tab.count(css(".hanging")) == 4
  wait(5s)
  expect tab.texts(css(".thought .missing")) == ["Flap"]
  expect tab.has_text(css(".caption"), "It knew “Flap” once, but that went into the fire.")
}

test "a new chick tries the lesson with the most steps, and not the first or last that it knows" {
  tab = open_nest()

  // The mitten, which holds “Spark”, takes the place of the yarn, which holds “Loop the loop”.
  move(tab, outer(5), outer(11))
  light(tab)
  wait(10s)
  expect tab.has_text(css(".move"), "remembers “Its own name”, “Hop”, “Glide” and “Spark”.")
  tab.click("Meet the chick")
  expect caption(tab) == "Ember shakes off the ash, and sets out to show you “Glide”."
  wait(3s)
  expect tab.attribute(css(".actor"), "data-step") == "hop"
  wait(2s)
  expect caption(tab)
    == "Ember hesitates. It remembers how “Glide” ends, but not how to get there. It knew “Flap” once, but that went into the fire."
}

test "a cool nest harms nothing, and can be relit and rebuilt as often as it takes" {
  tab = open_nest()

  // Out on the rim, the orange gives the egg nothing, since no heat reaches it.
  move(tab, inner(8), outer(10))
  expect warmth(tab) == 29
  saved = stored(tab)
  for label in ["Light the nest", "Light it again"] {
    tab.click(label)
    wait(2s)
    expect tab.count(css(".flames")) == 4
    wait(10s)
    expect tab.has_text(css(".outlook"), "nothing was harmed")
    expect stored(tab) == saved
  }

  move(tab, outer(10), inner(8))
  light(tab)
  wait(10s)
  expect tab.is_visible("The egg has hatched")
}

test "a nest that would spare nothing can't be lit" {
  tab = open_nest()
  expect not tab.is_disabled("Light the nest")
  move(tab, outer(4), outer(1))
  expect tab.is_disabled("Light the nest")
}

test "the keeper is told what will be kept, and can think again" {
  tab = open_nest()
  tab.click("Light the nest")
  expect tab.has_text(css("dialog"), "keep “Its own name”, “Hop”, “Glide” and “Loop the loop”.")
  tab.click("Not yet")
  wait(10s)
  expect lifetime(tab) == "Ember · Life 1 · The last night"
}

test "a reload in the middle of the fire finds the chick" {
  tab = open_nest()
  light(tab)
  wait(2s)
  tab.reload()
  expect lifetime(tab) == "Ember · Life 2 · Visit 1 of 12"
}

test "a drag that's still in the air doesn't let a nest that would spare nothing be lit" {
  tab = open_nest()
  move(tab, outer(4), outer(1))
  tab.hover(place(outer(1)))
  tab.pointer_down()
  tab.hover(place(outer(4)))
  expect tab.has_text(css(".outlook"), "The egg will hatch")
  if tab.is_enabled("Light the nest") { tab.press_in("Light the nest", "enter") }
  wait(2s)
  expect tab.count(css(".flames")) == 0
}

test "the nest can only be lit while it's shown as it lies, whatever the hand is doing" {
  tab = open_nest()
  lying = tab.texts(css(".gauge h2, .exposure"))
  tab.hover(place(inner(8)))
  tab.pointer_down()
  for number in 0..place_count {
    tab.hover(place(number))
    expect tab.is_disabled("Light the nest") or tab.texts(css(".gauge h2, .exposure")) == lying
  }

  tab.pointer_up()
  expect tab.is_enabled("Light the nest")
}

test "after a cool fire, the nest doesn't jump away from a finger that's dragging" {
  tab = open_nest(is_touched: true)
  tab.resize(844, 390)
  move(tab, inner(8), outer(10))
  burn_too_cool(tab)
  tab.scroll_by(css(".outlook"), 0.0, -1000.0)
  wait(1s)
  board = tab.bounding_box(css("#nest"))
  tab.finger_down(place(inner(12)), 20.0, 20.0)
  tab.finger_move(place(inner(2)), 20.0, 20.0)
  tab.finger_move(css("#nest"), board.width / 2.0, board.height / 2.0)
  wait(1s)
  expect tab.bounding_box(css("#nest")).y == board.y
}

test "after a cool fire, pressing Enter on Undo twice undoes twice, and lights nothing" {
  tab = open_nest()
  move(tab, inner(8), outer(10))
  burn_too_cool(tab)
  move(tab, outer(12), outer(11))
  tab.press_in("Undo", "enter")
  tab.press("enter")
  expect warmth(tab) == 35
}

test "a cool fire leaves the focus on its button, and then only the keeper moves it" {
  set_time_limit(120s)
  tab = open_nest()
  move(tab, inner(8), outer(10))
  tab.press_in("Light the nest", "enter")
  wait(10s)
  expect tab.is_focused("Light it again")

  // Each move is made and then taken back, so the nest keeps returning to the one that was lit.
  for from in 0..place_count {
    to = (from + 5) % place_count
    if tab.name_of(place(from)).ends_with("a gap") { continue }
    for pressed in [from, to, to, from] {
      tab.press_in(place(pressed), "enter")
      expect tab.is_focused(place(pressed))
    }
  }

  tab.press_in("Back to the roof", "enter")
  tab.press_in("Build the nest", "enter")
  expect tab.is_focused(css("#title"))
}

test "a fire's map shows as kept just what the bird knows afterward, whether or not the egg hatches" {
  set_time_limit(120s)

  // A move to outer 10 takes the thing out of the fire, which leaves the nest too cool.
  (from, to, is_cool) = each(
    (inner(8), inner(8), false),
    (inner(8), outer(10), true),
    (inner(12), outer(3), false),
    (inner(4), outer(10), true),
  )

  tab = open_nest()
  move(tab, from, to)
  if is_cool { tab.click("Light the nest") } else { light(tab) }
  wait(2s)
  expect tab.count(css(".flames")) > 0
  kept = tab.texts(css(".lesson:is(.kept, .kept_in_part)"))
  lost = tab.count(css(".lesson.lost"))
  expect (lost == 0) == is_cool
  tab.reload()
  expect tab.texts(css(".lesson:is(.whole, .fragment)")) == kept
  expect lost == 12 - kept.size
}
