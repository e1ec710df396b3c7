// The page in windows of every size. Whatever plays out on the stage has to be in sight, however
// far down the page its button was, and the next move has to be in reach.
import test_tabs { BrowserTab, css, wait }
import ./games { first_life, first_nest, ten_visits }
import ./helpers { ask_for, choose, light, open_game, open_save, rebuild_to_keep, teach, thing }
import ./rules/lessons { Lesson }
import ./rules/saves { one_in_each_life }

with test_tabs

// Each layout in style.css, at its tightest: pinned, in one column and in two.
const windows = [(576, 608), (375, 553), (844, 390), (768, 950), (960, 600), (1024, 400)]

fn expect_stage_in_sight(tab: BrowserTab, window_height: Int) {
  wait(1s)
  stage = tab.bounding_box(css(".stage"))
  expect stage.y > -1.0 and stage.y + stage.height < F64(window_height) + 1.0
}

test "a trick, a visit, a fire and a first morning all play in full view" {
  set_time_limit(120s)
  (width, height) = each(windows)
  tab = open_save(first_life(first_nest[..11]))
  tab.resize(width, height)
  ask_for(tab, :waltz)
  expect_stage_in_sight(tab, height)
  teach(tab, :hop)
  expect_stage_in_sight(tab, height)
  tab.click("Build the nest")
  rebuild_to_keep(tab, :hop)
  light(tab)
  expect_stage_in_sight(tab, height)
  wait(10s)
  tab.click("Meet the chick")
  expect_stage_in_sight(tab, height)
}

test "the hesitation can be seen on a phone whose toolbars leave a short window" {
  tab = open_game([(:hop, :bell)])
  tab.resize(375, 553)
  ask_for(tab, :glide)
  wait(3s)
  thought = tab.bounding_box(css(".thought"))
  expect thought.y >= 0.0 and thought.y + thought.height <= 553.0
}

test "the roof and the nest fit a small phone, and the nest opens in full view" {
  tab = open_save(first_life(first_nest[..11]))
  tab.resize(340, 640)
  expect not tab.overflows_horizontally(css("html"))
  teach(tab, :hop)
  tab.click("Build the nest")
  expect not tab.overflows_horizontally(css("html"))
  board = tab.bounding_box(css("#nest"))
  expect board.y >= 0.0 and board.y + board.height <= 640.0
}

test "the page stays where it is if the bird is in sight already" {
  (width, height) = each((390, 664), (1280, 800))
  tab = open_save(first_life(first_nest[..11]))
  tab.resize(width, height)
  choose(tab, :waltz)
  tab.hover("Ask for it")
  before = tab.bounding_box("Ask for it")
  tab.click("Ask for it")
  wait(1s)
  expect tab.bounding_box("Ask for it").y == before.y
}

// Whether all of `target` shows in a window of 390 by 664, below the bird that's pinned there.
fn is_in_reach(tab: BrowserTab, target: Str) -> Bool {
  stage = tab.bounding_box(css(".stage"))
  tab.bounding_boxes(target)
    .all(box => box.y >= stage.y + stage.height and box.y + box.height <= 664.0)
}

test "on a phone, choosing a teachable lesson brings the rest of the visit into reach" {
  set_time_limit(120s)

  // One is new, one is known, and one has a field for a name.
  lesson = each(Lesson.spark, :hop, :your_name)
  tab = open_game([(:own_name, :bell)], past: [[(:hop, :cinnamon)]])
  tab.resize(390, 664)
  expect not is_in_reach(tab, css("form .primary"))
  choose(tab, lesson)
  wait(1s)
  expect is_in_reach(tab, css(".thing, input, form .primary"))
  expect is_in_reach(tab, "Ask for it")

  // The map then comes back for the next visit.
  tab.click(thing(2))
  tab.click(css("form .primary"))
  wait(1s)
  expect is_in_reach(tab, css("#lesson-{lesson.name}"))
}

test "on a phone, an old heirloom's list of memories doesn't push the visit out of reach" {
  tab = open_game([], past: one_in_each_life(Lesson.all, :cinnamon))
  tab.resize(390, 664)
  choose(tab, :hop)
  wait(1s)
  expect is_in_reach(tab, css(".thing, form .primary"))
}

test "choosing a lesson leaves the map where it is if it can't be taught, or the form is beside it" {
  set_time_limit(120s)
  (width, height, lesson) = each((390, 664, Lesson.waltz), (1024, 400, Lesson.hop))
  tab = open_game([])
  tab.resize(width, height)
  tab.hover(css("#lesson-{lesson.name}"))
  before = tab.bounding_box(css(".map"))
  choose(tab, lesson)
  wait(1s)
  expect tab.bounding_box(css(".map")).y == before.y
}

test "on a phone, choosing a wish brings its marked steps into sight" {
  tab = open_game([])
  tab.resize(390, 664)
  tab.click(css("#wish-moth"))
  wait(1s)
  expect tab.count(css(".lesson.wished")) == 2 and is_in_reach(tab, css(".lesson.wished"))
}

test "at 1280 by 800, “Teach it” and the wishes stay in view however much the heirlooms hold" {
  set_time_limit(120s)
  lessons = Lesson.all[..each(1, 2, 6, Lesson.all.size)]
  tab = open_game([], past: one_in_each_life(lessons, :cinnamon))
  tab.resize(1280, 800)
  expect tab.is_visible("Teach it")

  // The lesson then adds a field for a name if it's new, and a long warning if it's held already.
  for target in [".thing:first-child", "#lesson-your_name"] {
    tab.click(css(target))
    expect tab.bounding_box(css("#masthead")).y == 0.0
    boxes = tab.bounding_boxes(css("form .primary, .wish"))
    expect boxes.size == 4 and boxes.all(box => box.y >= 0.0 and box.y + box.height <= 800.0)
  }
}

test "“Let night fall” is far from “Teach it”, and fits a small phone" {
  set_time_limit(120s)
  tab = open_save(first_life(ten_visits))
  for width in [1280, 768, 340] {
    tab.resize(width, 800)
    expect tab.bounding_box("Teach it").y - tab.bounding_box("Let night fall").y > 400.0
    expect not tab.overflows_horizontally(css("html"))
  }
}
