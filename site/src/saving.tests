// Opening a game that is damaged, or that an earlier version saved. rules/history.tests has each
// kind of save that is refused.
import json
import test_tabs { css }
import ./helpers {
  ask_for_night, hatch, lifetime, lumps_in_jar, open_nest_of, open_save, open_text, open_wishes,
  rebuild_to_keep, teach, visits_in_chronicle,
}
import ./rules/keepsakes { Keepsake }
import ./rules/saves { Save, all_knowing }

with test_tabs

test "a damaged save is reported and set aside, and a new bird can be raised" {
  tab = open_text(`{"visits": 99}`)
  expect tab.count(css(".alert")) == 1
  teach(tab, :hop)
  expect tab.count(css(".alert")) == 0
  expect tab.stored(:local, "phoenix.unread") == `{"visits": 99}`
}

test "a save that no play could lead to is reported and set aside too" {
  save = match each(0..2) {
    0 => Save { visits: 12, basket: [:cinnamon, :myrrh] }
    else => Save { basket: List.filled(14, Keepsake.bell) }
  }

  tab = open_save(save)
  expect tab.texts(css(".alert"))
    == ["The phoenix that was saved here couldn't be read, so this is a new one."]
  teach(tab, :hop)
  expect lifetime(tab) == "Nameless · Life 1 · Visit 2 of 12"
  expect tab.stored(:local, "phoenix.unread") == json.encode(save)
}

test "a game from before the guests has the first wishes and an empty jar, whatever it knew" {
  tab = open_nest_of(all_knowing())
  expect open_wishes(tab) == ["Your name", "Smoke ring", "Lullaby"] and lumps_in_jar(tab) == ["0"]
  rebuild_to_keep(tab, :sunrise)
  hatch(tab)
  expect open_wishes(tab) == ["Fetch", "Juggle embers", "The moon"]
  expect lumps_in_jar(tab) == ["3 lumps of frankincense"]
}

// The page saved this before night could fall early.
const earlier_save: [u8] = embed "golden/eleven_visits.json"

test "an earlier version's game can give up its last visit, or spend it and be a life like any other" {
  set_time_limit(120s)
  tab = open_text(earlier_save.utf8_lossy())
  expect lifetime(tab) == "Ember · Life 1 · Visit 12 of 12"
  ask_for_night(tab, "1 visit")
  tab.click("Not yet")
  teach(tab, :glide)
  expect tab.is_visible("The twelve visits are over") and not tab.is_visible("Let night fall")
  tab.click("Build the nest")
  rebuild_to_keep(tab, :glide)
  hatch(tab)
  expect lifetime(tab) == "Nameless · Life 2 · Visit 1 of 12" and visits_in_chronicle(tab) == []
}
