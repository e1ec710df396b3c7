import test_tabs { css, open_blank_tab, open_tab, wait }
import ./helpers { light, open_nest, teach }

with test_tabs

test "a first visitor finds a chick" {
  tab = open_tab("/")
  expect tab.attribute(css(".scene"), "aria-label") == "A phoenix chick on a rooftop"
}

test "a new chick is ready for the five first lessons, and no others" {
  tab = open_tab("/")
  expect tab.texts(css(".lesson.ready")) == ["Its own name", "Hop", "Peekaboo", "Whistle", "Spark"]
  expect tab.count(css(".lesson.distant")) == 18
}

test "choosing a lesson traces its steps on the map" {
  tab = open_tab("/")
  tab.click("Twirl, out of reach")
  expect tab.texts(css(".lesson.route")) == ["Hop", "Flap", "Whistle", "Lullaby", "Twirl"]
  expect tab.count(css("line.route")) == 4
}

test "the help opens and closes" {
  tab = open_tab("/")
  tab.click("How to play")
  expect tab.is_visible("How to keep a phoenix")
  tab.press("escape")
  expect not tab.is_visible("How to keep a phoenix")
}

test "a damaged save is reported and set aside, and a new bird can be raised" {
  tab = open_blank_tab()
  tab.store(:local, "phoenix", `{"visits": 99}`)
  tab.visit("/")
  expect tab.count(css(".alert")) == 1
  teach(tab, :hop)
  expect tab.count(css(".alert")) == 0
  expect tab.stored(:local, "phoenix.unread") == `{"visits": 99}`
}

test "sound is off until it's asked for, and then stays on through a fire and a reload" {
  tab = open_nest()
  expect tab.attribute("Sound", "aria-pressed") == "false"
  tab.click("Sound")
  light(tab)
  wait(10s)
  tab.click("Meet the chick")
  wait(10s)
  tab.reload()
  expect tab.attribute("Sound", "aria-pressed") == "true"
}
