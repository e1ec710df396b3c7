// Tabs share one phoenix, and one that's frozen or in the background can miss what another does.
import json
import test_tabs { BrowserTab, css, wait }
import ./games { first_life, old_nest }
import ./helpers { let_night_fall, light, move, open_nest, open_save, rebuild_to_keep, save_elsewhere, start_over, stored, teach }
import ./rules/hours { inner, outer }

with test_tabs

// Each way that the page has to change the saved phoenix.
type Deed = visiting | letting_night_fall | moving | sheltering | undoing | lighting | starting_over

fn Deed.is_by_day(self) -> Bool { self is :visiting | :letting_night_fall }

fn open_for(deed: Deed) -> BrowserTab {
  if deed.is_by_day() { return open_save(first_life(old_nest[..11])) }
  tab = open_nest()
  move(tab, outer(12), outer(11))
  tab
}

fn carry_out(tab: BrowserTab, deed: Deed) {
  match deed {
    :visiting => teach(tab, :hop)
    :letting_night_fall => let_night_fall(tab, "1 visit")
    :moving => move(tab, inner(8), outer(10))
    :sheltering => rebuild_to_keep(tab, :cat)
    :undoing => tab.click("Undo")
    :lighting => light(tab)
    :starting_over => start_over(tab)
  }

  wait(1s)
}

// Saves a bird with another name, as another tab would while this one is frozen.
fn store_unheard(tab: BrowserTab, deed: Deed) -> Text {
  var elsewhere = first_life(if deed.is_by_day() { old_nest[..11] } else { old_nest })
  elsewhere.names.bird = "Sol"
  save_elsewhere(tab, elsewhere, is_heard: false)
  json.encode(elsewhere)
}

test "nothing is saved over a change that the keeper hasn't seen, and the tab then catches up" {
  set_time_limit(120s)
  deed = each(Deed.all)
  tab = open_for(deed)
  elsewhere = store_unheard(tab, deed)
  carry_out(tab, deed)
  expect stored(tab) == elsewhere
  expect tab.texts(css(".lifetime strong")) == ["Sol"]
}

test "a yes that another tab has overtaken unheard changes nothing, and the page says so once" {
  set_time_limit(120s)
  (deed, yes, apology) = each(
    (Deed.letting_night_fall, "Let it fall", "no visit was given up here"),
    (Deed.lighting, "Light it", "wasn't lit"),
    (Deed.starting_over, "Start over", "hasn't been erased"),
  )

  tab = open_for(deed)
  if deed == :starting_over { tab.click("Chronicle") }
  tab.click(match deed {
    :letting_night_fall => "Let night fall"
    :lighting => "Light the nest"
    else => "Start over with a new egg"
  })

  elsewhere = store_unheard(tab, deed)
  tab.click(yes)
  expect stored(tab) == elsewhere
  expect tab.count(css(".toast")) == 1 and tab.has_text(css(".toast"), apology)
}

test "with no other tab each change is made, even if there's no room to save it" {
  set_time_limit(120s)
  deed = each(Deed.all)
  tab = open_for(deed)
  tab.set_storage_full(true)

  // After this the page is ahead of what's saved, which mustn't pass for another tab's work.
  if not deed.is_by_day() { move(tab, outer(11), outer(12)) }
  before = tab.texts(css(".lifetime, .gauge, .outlook"))
  labels = nest_labels(tab)
  carry_out(tab, deed)
  expect tab.count(css(".toast"), showing: "another tab") == 0
  expect (tab.texts(css(".lifetime, .gauge, .outlook")), nest_labels(tab)) != (before, labels)
}

fn nest_labels(tab: BrowserTab) -> List<Text> {
  List.filled_by(tab.count(css(".place")), number => tab.name_of(css("#place-{number}")))
}
