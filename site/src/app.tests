import json
import test_tabs { css, open_tab, wait }
import ./games { first_life, first_nest }
import ./helpers {
  choose, hatch, lifetime, open_nest, open_nest_of, open_save, open_text, rebuild_to_keep, teach,
  thing,
}
import ./rules/lessons { Lesson }
import ./rules/saves { Save, all_knowing }

with test_tabs

test "a first visitor finds a chick" {
  tab = open_tab("/")
  expect tab.attribute(css(".scene"), "aria-label") == "A phoenix chick on a rooftop"
}

test "README.md's example hatches a chick that has kept its name, whatever is dealt" {
  set_time_limit(120s)
  seed = each(0..4)
  tab = if seed == 0 { open_tab("/") } else { open_text(json.encode(Phoenix(seed))) }
  for visit in 0..12 {
    if visit > 0 { choose(tab, :hop) }
    tab.click(thing(1 + (seed + visit) % 3))
    tab.click(if visit < 2 { "Teach it" } else { "Practice it" })
  }

  tab.click("Build the nest")
  rebuild_to_keep(tab, :own_name)
  hatch(tab)
  expect lifetime(tab) == "Ember · Life 2 · Visit 1 of 12"
}

test "the help opens and closes" {
  tab = open_tab("/")
  tab.click("How to play")
  expect tab.is_visible("How to keep a phoenix")
  expect tab.has_text(css("dialog"), "granted when a chick hatches knowing every step")
  expect tab.has_text(css("dialog"), "You can give up the visits that are left")
  expect tab.has_text(css("dialog"), "lay up to 3 in gaps")
  expect tab.has_text(css("dialog"), "catches at 2 and gives 5 heat")
  tab.press("escape")
  expect not tab.is_visible("How to keep a phoenix")
}

test "sound is off until it's asked for, and then stays on through a fire and a reload" {
  tab = open_nest()
  expect tab.attribute("Sound", "aria-pressed") == "false"
  tab.click("Sound")
  hatch(tab)
  wait(10s)
  tab.reload()
  expect tab.attribute("Sound", "aria-pressed") == "true"
}

test "a whole life is twelve visits, and the next one ends on the roof too" {
  tab = open_tab("/")
  for life in 1..=2 {
    for visit in 1..=12 {
      expect tab.has_text(css(".lifetime"), "Life {life} · Visit {visit} of 12")
      expect tab.count(css(".thing")) == 3
      teach(tab, [Lesson.hop, :flap, :glide, :spark][(visit - 1) % 4])
    }

    expect tab.attribute(css(".scene"), "aria-label") == "An old phoenix on a rooftop"
    tab.click("Build the nest")
    expect tab.is_disabled("Undo")
    rebuild_to_keep(tab, :glide)
    hatch(tab)
    expect tab.count(css("#lesson-glide:is(.whole, .fragment)")) == 1
  }
}

test "nothing goes wrong when things are pressed at random" {
  set_time_limit(120s)
  tab = match each(0..5) {
    0 => open_tab("/")
    1 => open_save(first_life(first_nest[..10]))
    2 => open_nest_of(all_knowing(grants: [[:your_name, :smoke_ring, :lullaby], [:fetch]]))
    3 => open_nest_of(Save { ..first_life(first_nest[..10]), is_cut_short: true })
    else => open_nest()
  }

  tab.run_random_steps(80)
}
