// The guests' visit, on a chick's first morning.
import test_tabs { BrowserTab, css, open_tab, wait }
import ./helpers { first_life, hatch, light, open_nest_of, open_wishes, teach, wishful_nest }

with test_tabs

// Who's watching and what the chick is doing, as the picture shows them.
fn glimpse(tab: BrowserTab) -> Text {
  guest = if tab.count(css(".visitor")) == 1 {
    tab.attribute(css(".visitor"), "data-guest")
  } else {
    none
  }

  step = if tab.count(css(".actor")) == 1 {
    tab.attribute(css(".actor"), "data-step")
  } else {
    none
  }

  doubt = tab.texts(css(".thought .missing")).first().map(title => "hesitates at {title}")
  gift = if tab.count(css(".gift")) == 1 { " with a gift" } else { "" }
  "{guest else "alone"}{gift}: {step else doubt else "rests"}"
}

fn watch(tab: BrowserTab) -> List<Text> {
  var seen = List<Text>()
  for _ in 0..60 {
    if seen.last() != glimpse(tab) { seen.push(glimpse(tab)) }
    wait(1s)
  }

  seen
}

test "after its own try, the chick performs or hesitates for each guest in turn" {
  set_time_limit(120s)
  tab = open_nest_of(first_life(wishful_nest))
  hatch(tab)
  expect watch(tab) == [
    "alone: rests",
    "alone: own_name",
    "alone: your_name",
    "alone: rests",
    "magpie: rests",
    "magpie: own_name",
    "magpie: your_name",
    "magpie: rests",
    "magpie with a gift: rests",
    "moth: rests",
    "moth: spark",
    "moth: hesitates at Smoke ring",
    "owl: rests",
    "owl: hesitates at Whistle",
    "alone: rests",
  ]

  expect not tab.is_visible("Skip the guests")
}

test "neither skipping nor reloading changes what's granted, whenever it's done" {
  set_time_limit(120s)
  tab = open_nest_of(first_life(wishful_nest))
  light(tab)
  saved = tab.stored(:local, "phoenix")

  // It's left during the fire, at the hatching, during the first try, or with a guest there.
  moment = each(0..4)
  if moment >= 1 { wait(12s) }
  if moment >= 2 { tab.click("Meet the chick") }
  if moment >= 3 { wait(10s) }
  if moment >= 2 and each(true, false) { tab.click("Skip the guests") } else { tab.reload() }
  for _ in 0..3 {
    expect tab.count(css(".visitor, .actor, .skip")) == 0
    wait(5s)
  }

  expect tab.stored(:local, "phoenix") == saved
  expect open_wishes(tab) == ["Fetch", "Smoke ring", "Lullaby"]
}

test "a visit sends the guests away, in this tab or another" {
  tab = open_nest_of(first_life(wishful_nest))
  hatch(tab)
  wait(10s)
  expect tab.texts(css(".caption"))
    == ["The magpie lands with a clatter, and wishes for “Your name”."]
  teach(if each(true, false) { tab } else { open_tab("/") }, :whistle)
  expect tab.count(css(".visitor, .skip")) == 0
}
