import test_tabs { css, open_tab }
import ./helpers { open_game }
import ./rules/saves { hop_on }

with test_tabs

test "a new chick is ready for the five first lessons, and no others" {
  tab = open_tab("/")
  expect tab.texts(css(".lesson.ready")) == ["Its own name", "Hop", "Peekaboo", "Whistle", "Spark"]
  expect tab.count(css(".lesson.distant")) == 18
}

test "choosing a lesson traces its steps on the map" {
  tab = open_tab("/")
  tab.click("Twirl, out of reach")
  expect tab.texts(css(".lesson.route")) == ["Hop", "Flap", "Whistle", "Lullaby", "Twirl"]
  expect tab.count(css("line.route")) == 4
}

test "however many things hold a lesson, the map keeps its pictures large and counts the rest" {
  set_time_limit(120s)
  (holders, pictures, more) = each((2, 2, ""), (3, 1, "+2"), (4, 1, "+3"), (12, 1, "+11"))
  tab = open_game(hop_on(Keepsake.all[..holders]))
  expect tab.texts(css(".more")).join("") == more
  for width in [1280, 340] {
    tab.resize(width, 800)
    boxes = tab.bounding_boxes(css("#lesson-hop .keepsake"))
    neighbors = tab.bounding_boxes(css(".lesson:not(#lesson-hop) .disc, .lesson .title"))
    expect boxes.size == pictures and boxes.all(box => box.width >= 24.0 and box.height >= 24.0)
    expect not neighbors.any(neighbor => boxes.any(box => box.overlaps(neighbor)))
  }
}
