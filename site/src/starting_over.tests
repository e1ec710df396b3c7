// "Start over", which gives up the phoenix for a new egg.
import test_tabs { css, wait }
import ./games { rich_life }
import ./helpers {
  ask_for, ask_to_start_over, lay, lifetime, light, lumps_in_jar, open_game, open_nest,
  open_nest_of, open_wishes, start_over, teach,
}
import ./rules/hours { outer }

with test_tabs

test "starting over takes a yes, and works even in the middle of a fire" {
  tab = open_nest()
  light(tab)
  ask_to_start_over(tab)
  tab.click("Cancel")
  expect lifetime(tab) == "Ember · Life 1 · The last night"
  tab.click("Start over with a new egg")
  tab.click("Start over")
  wait(10s)
  teach(tab, :hop)
  expect lifetime(tab) == "Nameless · Life 1 · Visit 2 of 12"
}

test "starting over in the middle of a trick leaves the new chick at rest" {
  tab = open_game([(:hop, :bell), (:flap, :shell)])
  ask_for(tab, :flap)
  expect tab.count(css(".actor")) == 1
  start_over(tab)
  expect tab.count(css(".actor")) == 0
  expect tab.has_text(css(".caption"), "A phoenix has hatched on your roof.")
}

test "starting over resets the wishes and the jar" {
  tab = open_nest_of(rich_life())
  lay(tab, outer(6))
  start_over(tab)
  expect open_wishes(tab) == ["Your name", "Smoke ring", "Lullaby"]
  expect lumps_in_jar(tab) == ["0 lumps of frankincense"]
}
