import test_tabs { css, open_tab }

with test_tabs

test "a first visitor finds a chick" {
  tab = open_tab("/")
  expect tab.attribute(css(".scene"), "aria-label") == "A phoenix chick on a rooftop"
}

test "a new chick is ready for the five first lessons, and no others" {
  tab = open_tab("/")
  expect tab.texts(css(".lesson.ready")) == ["Its own name", "Hop", "Peekaboo", "Whistle", "Spark"]
  expect tab.count(css(".lesson.distant")) == 18
}

test "choosing a lesson traces its steps on the map" {
  tab = open_tab("/")
  tab.click("Twirl, out of reach")
  expect tab.texts(css(".lesson.route")) == ["Hop", "Flap", "Whistle", "Lullaby", "Twirl"]
  expect tab.count(css("line.route")) == 4
}
