// The guests' visit, on a chick's first morning.
import test_tabs { BrowserTab, becomes_true, css, wait }
import ./helpers {
  caption, hatch, hatch_knowing_all, lifetime, light, open_wishes, open_wishful_nest,
  rebuild_to_keep, stored, teach,
}
import ./rules/wishes { Wish }

with test_tabs

// Who's watching and what the chick is doing, as the picture shows them.
fn glimpse(tab: BrowserTab) -> Text {
  guest = if tab.count(css(".visitor")) == 1 {
    tab.attribute(css(".visitor"), "data-guest")
  } else {
    none
  }

  step = if tab.count(css(".actor")) == 1 {
    tab.attribute(css(".actor"), "data-step")
  } else {
    none
  }

  doubt = tab.texts(css(".thought .missing")).first().map(title => "hesitates at {title}")
  gift = if tab.count(css(".gift")) == 1 { " with a gift" } else { "" }
  "{guest else "alone"}{gift}: {step else doubt else "rests"}"
}

fn watch(tab: BrowserTab) -> List<Text> {
  var seen = List<Text>()
  for _ in 0..60 {
    if seen.last() != glimpse(tab) { seen.push(glimpse(tab)) }
    wait(1s)
  }

  seen
}

test "after its own try, the chick performs or hesitates for each guest in turn" {
  set_time_limit(120s)
  tab = open_wishful_nest()
  hatch(tab)
  expect watch(tab) == [
    "alone: rests",
    "alone: own_name",
    "alone: your_name",
    "alone: rests",
    "magpie: rests",
    "magpie: own_name",
    "magpie: your_name",
    "magpie: rests",
    "magpie with a gift: rests",
    "moth: rests",
    "moth: spark",
    "moth: hesitates at Smoke ring",
    "owl: rests",
    "owl: hesitates at Whistle",
    "alone: rests",
  ]

  expect not tab.is_visible("Skip the guests")
}

test "neither skipping nor reloading changes what's granted, whenever it's done" {
  set_time_limit(120s)
  tab = open_wishful_nest()
  light(tab)
  saved = stored(tab)

  // It's left during the fire, at the hatching, during the first try, or with a guest there.
  moment = each(0..4)
  if moment >= 1 { wait(12s) }
  if moment >= 2 { tab.click("Meet the chick") }
  if moment >= 3 { wait(10s) }
  if moment >= 2 and each(true, false) { tab.click("Skip the guests") } else { tab.reload() }
  for _ in 0..3 {
    expect tab.count(css(".visitor, .actor, .skip")) == 0
    wait(5s)
  }

  expect stored(tab) == saved
  expect open_wishes(tab) == ["Fetch", "Smoke ring", "Lullaby"]
}

test "a visit sends the guests away" {
  tab = open_wishful_nest()
  hatch(tab)
  wait(10s)
  expect caption(tab) == "The magpie lands with a clatter, and wishes for “Your name”."
  teach(tab, :whistle)
  expect tab.count(css(".visitor, .skip")) == 0
}

// What four fires granted, which leaves only the moth's wish for the comet.
const eleven_wishes: List<List<Wish>> = [
  [:your_name, :smoke_ring, :lullaby],
  [:fetch, :juggle, :moon],
  [:hide_and_seek, :fire_wheel, :waltz],
  [:tag, :sunrise],
]

test "only a guest with a wish comes, and the twelfth wish earns a celebration, seen or skipped" {
  set_time_limit(120s)
  tab = hatch_knowing_all(eleven_wishes)

  expect tab.count(css(".celebration")) == 0
  match each(0..3) {
    0 => {
      expect becomes_true(1m, () => tab.count(css(".visitor")) > 0)
      expect glimpse(tab) == "moth: rests"
      wait(40s)
    }
    1 => tab.click("Skip the guests")
    else => tab.reload()
  }

  expect tab.count(css(".celebration .visitor")) == 3 and tab.count(css(".firework")) > 0
  expect tab.has_text(css(".caption"), "All twelve wishes are granted!")
  expect tab.texts(css(".wish .state")) == List.filled(3, "All its wishes are granted")
  teach(tab, :hop)
  expect lifetime(tab) == "Ember · Life 29 · Visit 2 of 12"
}

// How many guests are on the roof, and whether there are fireworks.
fn party(tab: BrowserTab) -> (Int, Bool) {
  (tab.count(css(".visitor")), tab.count(css(".firework")) > 0)
}

test "the fireworks last until the first visit, and the guests stay for just that life" {
  set_time_limit(120s)
  tab = hatch_knowing_all(eleven_wishes)
  tab.reload()
  expect party(tab) == (3, true)
  for _ in 0..12 {
    teach(tab, :hop)
    expect party(tab) == (3, false)
  }

  tab.click("Build the nest")
  rebuild_to_keep(tab, :own_name)
  hatch(tab)
  expect party(tab) == (0, false)
  tab.reload()
  expect party(tab) == (0, false)
  expect caption(tab)
    == "Ember is new again, and looks at its keepsakes as if it had seen them before."
}
