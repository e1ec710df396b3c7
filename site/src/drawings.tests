// These read back what the pictures say, where no words say it too.
import test_tabs { BrowserTab, css, wait }
import ./helpers { light, open_game, open_nest, open_nest_of, place }
import ./rules/hours { outer }
import ./rules/keepsakes { Keepsake }
import ./rules/lessons { Lesson }
import ./rules/nest { are_touching, place_count }
import ./rules/saves { hop_on, one_in_each_life, save_of }

with test_tabs

// The lessons whose icons are drawn inside whatever `selector` matches.
fn lessons_drawn(tab: BrowserTab, selector: Str) -> List<Lesson> {
  Lesson.all.filter(lesson => tab.count(css("{selector} [data-lesson={lesson.name}]")) > 0)
}

test "the garland, the map and the beads show each tie and each visit" {
  tab = open_game([(:flap, :bell), (:hop, :top), (:spark, :shell)], past: [[(:hop, :bell)]])
  expect lessons_drawn(tab, ".hanging[data-keepsake=bell]") == [:hop, :flap]
  expect lessons_drawn(tab, ".hanging[data-keepsake=top]") == [:hop]
  expect tab.count(css("#lesson-hop .keepsake")) == 2
  expect tab.attribute(css("#lesson-flap .keepsake"), "data-keepsake") == "bell"
  expect tab.count(css(".beads .spent")) == 3
}

test "the nest tags each keepsake, and joins the places that touch" {
  tab = open_nest()
  expect lessons_drawn(tab, "#ribbon") == [:glide]
  expect lessons_drawn(tab, "#myrrh") == [:cat]

  // There are 6 lines round the inner ring, 12 round the outer, and 18 between the two.
  expect tab.count(css("#nest line")) == 36

  // The 8 that burn touch 4 × 5 + 2 × 3 + 2 × 4 = 34 places, which counts 3 + 3 + 6 lines twice.
  expect tab.count(css("#nest line.hot")) == 22
}

test "places are drawn side by side exactly when they touch, and at the hour that they're named for" {
  tab = open_nest()
  boxes = List.filled_by(place_count, number => tab.bounding_box(place(number)))
  for a, first in boxes {
    for b, second in boxes[..a] {
      distance = (first.x - second.x).hypot(first.y - second.y)
      expect (distance < first.width * 1.5) == are_touching(a, b)
    }
  }

  expect boxes[outer(12)].y < boxes[outer(6)].y and boxes[outer(9)].x < boxes[outer(3)].x
  expect (tab.bounding_box(css("#yarn")).x - boxes[outer(11)].x).abs() < 1.0
}

test "the gauge's bar passes its mark by as much as the warmth does" {
  tab = open_nest()
  (level, mark) = (tab.bounding_box(css(".level")), tab.bounding_box(css(".mark")))
  expect (level.width / (mark.x - level.x) - 35.0 / 30.0).abs() < 0.01
}

test "just the memories that are lost go up in smoke" {
  tab = open_nest()
  light(tab)
  wait(10s)
  expect lessons_drawn(tab, ".nest")
    == [:your_name, :cat, :flap, :peekaboo, :fetch, :whistle, :lullaby, :spark]
}

// The nest of a bird whose bell has taken one new lesson in each of its lives.
fn open_laden_nest(lives: Int) -> BrowserTab {
  taught = [(Lesson.all[lives - 1], Keepsake.bell)] + hop_on(Keepsake.all[..11])
  open_nest_of(save_of(taught, past: one_in_each_life(Lesson.all[..lives - 1], :bell)))
}

test "however many memories a keepsake holds, their tags stay along its top, and off its numbers" {
  set_time_limit(120s)
  lives = each(1, 4, 6, 14, Lesson.all.size)
  tab = open_laden_nest(lives)
  for width in [1280, 340] {
    tab.resize(width, 800)
    wait(1s)
    piece = tab.bounding_box(css("#bell"))
    tags = tab.bounding_boxes(css("#bell .tags svg"))
    expect tags.size == lives
    numbers = tab.bounding_box(css("#bell .numbers"))
    expect not tab.bounding_box(css("#bell .tags")).overlaps(numbers)
    for tag in tags {
      expect tag.y + tag.height < piece.y + piece.height / 3.0
      expect tag.x >= piece.x and tag.x + tag.width < piece.x + piece.width * 1.2
    }
  }
}
