import json
import test_tabs { becomes_true, css, open_tab, wait }
import ./games { first_life, old_nest }
import ./helpers { hatch, lifetime, open_game, open_nest, open_nest_of, open_save, open_text, rebuild_to_keep, teach }
import ./rules/keepsakes { Keepsake }
import ./rules/lessons { Lesson }
import ./rules/saves { Save, all_knowing }

with test_tabs

test "a first visitor finds a chick" {
  tab = open_tab("/")
  expect tab.attribute(css(".scene"), "aria-label") == "A phoenix chick on a rooftop"
}

test "a new chick is ready for the five first lessons, and no others" {
  tab = open_tab("/")
  expect tab.texts(css(".lesson.ready")) == ["Its own name", "Hop", "Peekaboo", "Whistle", "Spark"]
  expect tab.count(css(".lesson.distant")) == 18
}

test "choosing a lesson traces its steps on the map" {
  tab = open_tab("/")
  tab.click("Twirl, out of reach")
  expect tab.texts(css(".lesson.route")) == ["Hop", "Flap", "Whistle", "Lullaby", "Twirl"]
  expect tab.count(css("line.route")) == 4
}

test "the help opens and closes" {
  tab = open_tab("/")
  tab.click("How to play")
  expect tab.is_visible("How to keep a phoenix")
  expect tab.has_text(css("dialog"), "granted when a chick hatches knowing every step")
  expect tab.has_text(css("dialog"), "You can give up the visits that are left")
  expect tab.has_text(css("dialog"), "lay up to 3 in gaps")
  expect tab.has_text(css("dialog"), "catches at 2 and gives 5 heat")
  tab.press("escape")
  expect not tab.is_visible("How to keep a phoenix")
}

test "a damaged save is reported and set aside, and a new bird can be raised" {
  tab = open_text(`{"visits": 99}`)
  expect tab.count(css(".alert")) == 1
  teach(tab, :hop)
  expect tab.count(css(".alert")) == 0
  expect tab.stored(:local, "phoenix.unread") == `{"visits": 99}`
}

test "a save that no play could lead to is reported and set aside too" {
  save = match each(0..2) {
    0 => Save { visits: 12, basket: [:cinnamon, :myrrh] }
    else => Save { basket: List.filled(14, Keepsake.bell) }
  }

  tab = open_save(save)
  expect tab.texts(css(".alert"))
    == ["The phoenix that was saved here couldn't be read, so this is a new one."]
  teach(tab, :hop)
  expect lifetime(tab) == "Nameless · Life 1 · Visit 2 of 12"
  expect tab.stored(:local, "phoenix.unread") == json.encode(save)
}

test "sound is off until it's asked for, and then stays on through a fire and a reload" {
  tab = open_nest()
  expect tab.attribute("Sound", "aria-pressed") == "false"
  tab.click("Sound")
  hatch(tab)
  wait(10s)
  tab.reload()
  expect tab.attribute("Sound", "aria-pressed") == "true"
}

test "a whole life is twelve visits, and the next one ends on the roof too" {
  tab = open_tab("/")
  for life in 1..=2 {
    for visit in 1..=12 {
      expect tab.has_text(css(".lifetime"), "Life {life} · Visit {visit} of 12")
      expect tab.count(css(".thing")) == 3
      teach(tab, [Lesson.hop, :flap, :glide, :spark][(visit - 1) % 4])
    }

    expect tab.attribute(css(".scene"), "aria-label") == "An old phoenix on a rooftop"
    tab.click("Build the nest")
    expect tab.is_disabled("Undo")
    rebuild_to_keep(tab, :glide)
    hatch(tab)
    expect tab.count(css("#lesson-glide:is(.whole, .fragment)")) == 1
  }
}

test "the last lesson of all is performed from the very first step" {
  // Four heirlooms each took a lesson in three lives, and this life has had ten visits.
  heirlooms = [Keepsake.bell, :shell, :button, :acorn]
  past =
    List.filled_by(3, life => List.filled_by(4, at => (Lesson.all[life * 4 + at], heirlooms[at])))
  tab = open_game(List.filled_by(10, at => (Lesson.all[12 + at], Keepsake.all[at])), past: past)
  teach(tab, :sunrise)
  expect tab.attribute(css(".actor"), "data-step") == "own_name"
  expect becomes_true(1m, () => tab.count(css(".sunburst")) == 1)
  wait(6s)
  expect tab.has_text(
    css(".caption"),
    "knows all that a phoenix can know, in life 4. You carried it here, Ada",
  )
}

test "the roof and the nest fit a small phone, and the nest opens in full view" {
  tab = open_save(first_life(old_nest[..11]))
  tab.resize(340, 640)
  expect not tab.overflows_horizontally(css("html"))
  teach(tab, :hop)
  tab.click("Build the nest")
  expect not tab.overflows_horizontally(css("html"))
  board = tab.bounding_box(css("#nest"))
  expect board.y >= 0.0 and board.y + board.height <= 640.0
}

test "nothing goes wrong when things are pressed at random" {
  set_time_limit(120s)
  tab = match each(0..5) {
    0 => open_tab("/")
    1 => open_save(first_life(old_nest[..10]))
    2 => open_nest_of(all_knowing(grants: [[:your_name, :smoke_ring, :lullaby], [:fetch]]))
    3 => open_nest_of(Save { ..first_life(old_nest[..10]), is_cut_short: true })
    else => open_nest()
  }

  tab.run_random_steps(80)
}
