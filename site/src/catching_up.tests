// Once a tab has caught up with another, all that it says and offers is true of the bird as it is.
import json
import test_tabs { BrowserTab, css }
import ./helpers { first_life, inner, open_nest_of, outer, place, spared, ten_visits, warmth }
import ./rules/keepsakes { Keepsake }
import ./rules/saves { Save }

with test_tabs

const rebuild = "Rebuild the nest to save this"

fn short_life() -> Save {
  var save = Save { ..first_life(ten_visits), is_cut_short: true }
  save.nest.move(:lavender, outer(7))
  save
}

// The last night of the chick that hatches from `night`, whose twelve visits tied Hop to all but
// the last two of its things. Those are its heirlooms, and then the first of `others`.
fn next_night(night: Save, others: [Keepsake]) -> Save {
  var chick = night.read() else panic("it was refused")
  expect chick.light(0) == :hatches
  heirlooms = chick.memory.keepsakes()
  things = heirlooms + others.filter(it => not heirlooms.has(it))
  var save = Save { memory: chick.memory, past: chick.past, basket: things[12..14] }
  for thing in things[..12] { save.tie(:hop, thing) }
  save
}

fn hold_the_myrrh() -> BrowserTab {
  tab = open_nest_of(short_life())
  expect warmth(tab) == "31 of 30"
  tab.click(place(inner(4)))
  expect tab.texts(css(".keepsake-card h3")) == ["The myrrh"]
  tab
}

test "a keepsake that burned while this tab heard nothing is let go" {
  tab = hold_the_myrrh()
  later = next_night(short_life(), Keepsake.all.filter(it => it != :myrrh))

  // A tab that still hasn't heard catches up when it's asked to change something.
  is_heard = each(true, false)
  tab.store(:local, "phoenix", json.encode(later), is_heard: is_heard)
  if not is_heard { tab.click(rebuild) }
  expect tab.texts(css(".lifetime p")) == ["Ember · Life 2 · The last night"]
  expect tab.count(css(".held, .holding, .keepsake-card")) == 0
  expect tab.stored(:local, "phoenix") == json.encode(later)
  tab.click(place(later.nest.place_of(:bell)))
  tab.click(rebuild)
  expect tab.has_text(css(".outlook"), "The egg will hatch") and spared(tab).has("brass bell")
}

test "a keepsake from an earlier nest is let go even if this nest has one like it" {
  tab = hold_the_myrrh()
  later = next_night(short_life(), Keepsake.all)
  tab.store(:local, "phoenix", json.encode(later))
  expect tab.count(css(".piece#myrrh")) == 1
  expect tab.count(css(".held, .holding, .keepsake-card")) == 0
  tab.click(place(later.nest.place_of(:myrrh)))
  expect tab.has_text(css(".keepsake-card"), "It holds “Hop”.")
}
