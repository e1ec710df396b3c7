import test_tabs { css, open_tab, wait }
import ./games { first_life, old_nest }
import ./helpers { ask_for, ask_to_start_over, choose, hatch, lifetime, light, move, open_game, open_nest, open_nest_of, start_over, teach }
import ./rules/hours { inner, outer }
import ./rules/keepsakes { Keepsake }
import ./rules/names { Names }

with test_tabs

test "the chronicle of a first life has no entries" {
  tab = open_tab("/")
  tab.click("Chronicle")
  expect tab.count(css(".entry")) == 0
  expect tab.texts(css(".feats small")) == ["Takes 12 steps", "Takes 13 steps", "Takes 23 steps"]
}

test "an entry says what each heirloom kept, and what the fire took" {
  tab = open_nest()
  hatch(tab)
  tab.click("Chronicle")
  expect tab.texts(css(".entry h3")) == ["Life 1: Ember"]
  expect tab.texts(css(".heirlooms li")) == [
    "Ribbon kept “Glide”",
    "Ball of yarn kept “Loop the loop”",
    "Seashell kept “Hop”",
    "Brass bell kept “Its own name”",
  ]
  expect tab.texts(css(".entry .lost")) == [
    "The fire took “Your name”, “The cat”, “Flap”, “Peekaboo”, “Fetch”, “Whistle”, “Lullaby” and “Spark”.",
  ]
}

test "a showpiece is credited to the first life that knew it, and the latest life comes first" {
  tab = open_game([], past: [[(:moon_race, :bell)], [(:own_name, :shell)]])
  tab.click("Chronicle")
  expect tab.texts(css(".feats small")) == ["Learned in life 1", "Takes 13 steps", "Takes 23 steps"]
  expect tab.texts(css(".entry h3")) == ["Life 2: Ember", "Life 1: Ember"]
}

test "starting over takes a yes, and works even in the middle of a fire" {
  tab = open_nest()
  light(tab)
  ask_to_start_over(tab)
  tab.click("Cancel")
  expect lifetime(tab) == "Ember · Life 1 · The last night"
  tab.click("Start over with a new egg")
  tab.click("Start over")
  wait(10s)
  teach(tab, :hop)
  expect lifetime(tab) == "Nameless · Life 1 · Visit 2 of 12"
}

test "each life keeps the name that it had, and a hatching leaves the keeper's names alone" {
  var save = first_life(old_nest)
  save.names = Names { bird: "Sol", keeper: "Ada", cat: "Mog" }
  tab = open_nest_of(save)

  // The bell holds its name, and burns out on the rim.
  move(tab, inner(12), outer(3))
  hatch(tab)
  expect tab.value("Name it") == "Sol"
  tab.type("Name it", "Ash")
  teach(tab, :own_name)
  choose(tab, :your_name)
  expect tab.value("You are") == "Ada"
  teach(tab, :your_name)
  choose(tab, :cat)
  expect tab.value("The cat is") == "Mog"
  tab.click("Chronicle")
  expect tab.texts(css(".entry h3")) == ["Life 1: Sol"]
  expect lifetime(tab) == "Ash · Life 2 · Visit 3 of 12"
}

test "a life that never knew its name is nameless, and a feat is credited to the life that did it" {
  tab = open_game([], past: [[(:hop, :bell)], [(:moon_race, :shell)]])
  tab.click("Chronicle")
  expect tab.texts(css(".entry h3")) == ["Life 2: Ember", "Life 1: nameless"]
  expect tab.texts(css(".feats small"))[0] == "Learned in life 2"
}

test "a feat is credited as soon as it's learned" {
  tab = open_game(List.filled_by(11, at => (Lesson.all[at], Keepsake.all[at])))
  teach(tab, :moon_race)
  tab.click("Chronicle")
  expect tab.texts(css(".feats small")) == ["Learned in life 1", "Takes 13 steps", "Takes 23 steps"]
}

test "starting over in the middle of a trick leaves the new chick at rest" {
  tab = open_game([(:hop, :bell), (:flap, :shell)])
  ask_for(tab, :flap)
  expect tab.count(css(".actor")) == 1
  start_over(tab)
  expect tab.count(css(".actor")) == 0
  expect tab.has_text(css(".caption"), "A phoenix has hatched on your roof.")
}

test "a tab that was left at a hatching shows the bird that starting over would erase" {
  tab = open_nest()
  light(tab)
  wait(10s)
  teach(open_tab("/"), :flap)
  tab.click("Chronicle")
  expect tab.texts(css(".entry h3")) == ["Life 1: Ember"]
  expect lifetime(tab) == "Ember · Life 2 · Visit 2 of 12"
}

test "the question is withdrawn, and nothing is erased, once another tab has raised the bird" {
  tab = open_game([])
  ask_to_start_over(tab)
  expect tab.is_visible("Start over?")
  other = open_tab("/")
  teach(other, :own_name)
  expect not tab.is_visible("Start over?")
  expect lifetime(other) == "Ember · Life 1 · Visit 2 of 12"
  expect tab.has_text(css(".toasts"), "hasn't been erased")
}
