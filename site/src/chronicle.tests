import test_tabs { css, open_tab, wait }
import ./helpers { light, open_game, open_nest, teach }

with test_tabs

test "the chronicle of a first life has no entries" {
  tab = open_tab("/")
  tab.click("Chronicle")
  expect tab.count(css(".entry")) == 0
  expect tab.texts(css(".feats small")) == ["Takes 12 steps", "Takes 13 steps", "Takes 23 steps"]
}

test "an entry says what each heirloom kept, and what the fire took" {
  tab = open_nest()
  light(tab)
  wait(10s)
  tab.click("Meet the chick")
  tab.click("Chronicle")
  expect tab.texts(css(".entry h3")) == ["Life 1: Ember"]
  expect tab.texts(css(".heirlooms li")) == [
    "Ribbon kept “Glide”",
    "Ball of yarn kept “Loop the loop”",
    "Seashell kept “Hop”",
    "Brass bell kept “Its own name”",
  ]
  expect tab.texts(css(".entry .lost")) == [
    "The fire took “Your name”, “The cat”, “Flap”, “Peekaboo”, “Fetch”, “Whistle”, “Lullaby” and “Spark”.",
  ]
}

test "a showpiece is credited to the first life that knew it, and the latest life comes first" {
  tab = open_game([], past: [[(:moon_race, :bell)], [(:own_name, :shell)]])
  tab.click("Chronicle")
  expect tab.texts(css(".feats small")) == ["Learned in life 1", "Takes 13 steps", "Takes 23 steps"]
  expect tab.texts(css(".entry h3")) == ["Life 2: Ember", "Life 1: Ember"]
}

test "starting over takes a yes, and works even in the middle of a fire" {
  tab = open_nest()
  light(tab)
  tab.click("Chronicle")
  tab.click("Start over with a new egg")
  tab.click("Cancel")
  expect tab.texts(css(".lifetime p")) == ["Ember · Life 1 · The last night"]
  tab.click("Start over with a new egg")
  tab.click("Start over")
  wait(10s)
  teach(tab, :hop)
  expect tab.texts(css(".lifetime p")) == ["Nameless · Life 1 · Visit 2 of 12"]
}
