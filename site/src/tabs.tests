// Tabs share one phoenix, and one that's frozen or in the background can miss what another does.
import json
import test_tabs { BrowserTab, css, wait }
import ./helpers { choose, first_life, light, move, old_nest, open_nest, open_save, teach }

with test_tabs

// Each way that the page has to change the saved phoenix.
type Deed = visiting | letting_night_fall | moving | sheltering | undoing | lighting | starting_over

fn Deed.is_by_day(self) -> Bool { self is :visiting | :letting_night_fall }

fn open_for(deed: Deed) -> BrowserTab {
  if deed.is_by_day() { return open_save(first_life(old_nest[..11])) }
  tab = open_nest()
  move(tab, 6, 17)
  tab
}

fn carry_out(tab: BrowserTab, deed: Deed) {
  match deed {
    :visiting => teach(tab, :hop)
    :letting_night_fall => {
      tab.click("Let night fall")
      tab.click("Let it fall")
    }
    :moving => move(tab, 4, 16)
    :sheltering => {
      choose(tab, :cat)
      tab.click("Rebuild the nest to save this")
    }
    :undoing => tab.click("Undo")
    :lighting => light(tab)
    :starting_over => {
      tab.click("Chronicle")
      tab.click("Start over with a new egg")
      tab.click("Start over")
    }
  }

  wait(1s)
}

test "nothing is saved over a change that the keeper hasn't seen, and the tab then catches up" {
  set_time_limit(120s)
  deed = each(Deed.all)
  tab = open_for(deed)
  var elsewhere = first_life(if deed.is_by_day() { old_nest[..11] } else { old_nest })
  elsewhere.names.bird = "Sol"
  tab.store(:local, "phoenix", json.encode(elsewhere), is_heard: false)
  carry_out(tab, deed)
  expect tab.stored(:local, "phoenix") == json.encode(elsewhere)
  expect tab.texts(css(".lifetime strong")) == ["Sol"]
}

test "with no other tab each change is made, even if there's no room to save it" {
  set_time_limit(120s)
  deed = each(Deed.all)
  tab = open_for(deed)
  tab.set_storage_full(true)

  // After this the page is ahead of what's saved, which mustn't pass for another tab's work.
  if not deed.is_by_day() { move(tab, 17, 6) }
  before = tab.texts(css(".lifetime, .gauge, .outlook"))
  labels = nest_labels(tab)
  carry_out(tab, deed)
  expect (tab.texts(css(".lifetime, .gauge, .outlook")), nest_labels(tab)) != (before, labels)
}

fn nest_labels(tab: BrowserTab) -> List<Text> {
  List.filled_by(tab.count(css(".place")), number => tab.name_of(css("#place-{number}")))
}
