import test_tabs { BrowserTab, css, open_tab }
import ./helpers {
  hatch, hatch_knowing_all, let_night_fall, open_game, open_nest, rebuild_to_keep, teach,
}
import ./rules/keepsakes { Keepsake }
import ./rules/saves { hop_on }

with test_tabs

test "the chronicle of a first life has no entries" {
  tab = open_tab("/")
  tab.click("Chronicle")
  expect tab.count(css(".entry")) == 0
  expect tab.texts(css(".feats small")) == ["Takes 12 steps", "Takes 13 steps", "Takes 23 steps"]
}

test "an entry says what each heirloom kept, and what the fire took" {
  tab = open_nest()
  hatch(tab)
  tab.click("Chronicle")
  expect tab.texts(css(".entry h3")) == ["Life 1: Ember"]
  expect tab.texts(css(".heirlooms li")) == [
    "Ribbon kept “Glide”",
    "Ball of yarn kept “Loop the loop”",
    "Seashell kept “Hop”",
    "Brass bell kept “Its own name”",
  ]
  expect tab.texts(css(".entry .lost")) == [
    "The fire took “Your name”, “The cat”, “Flap”, “Peekaboo”, “Fetch”, “Whistle”, “Lullaby” and “Spark”.",
  ]
}

// Lets night fall, and hatches the egg from a nest that's rebuilt to save the cinnamon.
fn end_life_early(tab: BrowserTab, to_give_up: Str) {
  let_night_fall(tab, to_give_up)
  tab.click("Build the nest")

  // The cinnamon is the first of the things that hold Hop.
  rebuild_to_keep(tab, :hop)
  hatch(tab)
}

test "an entry says when night fell early, and when the fire took nothing" {
  set_time_limit(120s)
  tab = open_game(hop_on(Keepsake.all[..11]))
  end_life_early(tab, "1 visit")
  tab.click("Chronicle")
  expect tab.texts(css(".entry :is(h3, p, li)")) == [
    "Life 1: nameless",
    "Night fell early. This life had 11 visits.",
    "Cinnamon stick kept “Hop”",
    "The fire took no memory.",
  ]
}

test "an entry counts no visits or one, and says nothing of twelve" {
  set_time_limit(120s)
  (visits, to_give_up, line) = each(
    (0, "12 visits", "Night fell early. This life had 0 visits."),
    (1, "11 visits", "Night fell early. This life had 1 visit."),
  )

  tab = open_game(hop_on([Keepsake.myrrh][..visits]), past: [hop_on(Keepsake.all[..6])])
  end_life_early(tab, to_give_up)
  tab.click("Chronicle")
  expect tab.texts(css(".entry :is(h3, .short)")) == ["Life 2: nameless", line, "Life 1: nameless"]
}

test "the chronicle says which fire granted which wish" {
  tab = hatch_knowing_all([[:your_name], []])
  tab.click("Chronicle")
  expect tab.texts(css(".entry:has(.granted li) h3")) == ["Life 26: Ember", "Life 24: Ember"]
  expect tab.texts(css(".granted li")) == [
    "This fire granted the magpie's wish for “Fetch”.",
    "This fire granted the moth's wish for “Smoke ring”.",
    "This fire granted the owl's wish for “Lullaby”.",
    "This fire granted the magpie's wish for “Your name”.",
  ]
}

test "a showpiece is credited to the first life that knew it, and the latest life comes first" {
  tab = open_game([], past: [[(:moon_race, :bell)], [(:own_name, :shell)]])
  tab.click("Chronicle")
  expect tab.texts(css(".feats small")) == ["Learned in life 1", "Takes 13 steps", "Takes 23 steps"]
  expect tab.texts(css(".entry h3")) == ["Life 2: Ember", "Life 1: Ember"]
}

test "a life that never knew its name is nameless, and a feat is credited to the life that did it" {
  tab = open_game([], past: [[(:hop, :bell)], [(:moon_race, :shell)]])
  tab.click("Chronicle")
  expect tab.texts(css(".entry h3")) == ["Life 2: Ember", "Life 1: nameless"]
  expect tab.texts(css(".feats small"))[0] == "Learned in life 2"
}

test "a feat is credited as soon as it's learned" {
  tab = open_game(List.filled_by(11, at => (Lesson.all[at], Keepsake.all[at])))
  teach(tab, :moon_race)
  tab.click("Chronicle")
  expect tab.texts(css(".feats small")) == ["Learned in life 1", "Takes 13 steps", "Takes 23 steps"]
}
