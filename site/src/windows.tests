// Whatever plays out on the stage has to be in sight, however far down the page its button was.
import test_tabs { BrowserTab, css, wait }
import ./helpers { choose, first_life, light, old_nest, open_save, teach }

with test_tabs

// Each layout in style.css, at its tightest: pinned, in one column and in two.
const windows = [(576, 608), (375, 553), (844, 390), (768, 950), (960, 600), (1024, 400)]

fn expect_stage_in_sight(tab: BrowserTab, window_height: Int) {
  wait(1s)
  stage = tab.bounding_box(css(".stage"))
  expect stage.y > -1.0 and stage.y + stage.height < F64(window_height) + 1.0
}

test "a trick, a visit, a fire and a first morning all play in full view" {
  set_time_limit(120s)
  (width, height) = each(windows)
  tab = open_save(first_life(old_nest[..11]))
  tab.resize(width, height)
  choose(tab, :waltz)
  tab.click("Ask for it")
  expect_stage_in_sight(tab, height)
  teach(tab, :hop)
  expect_stage_in_sight(tab, height)
  tab.click("Build the nest")
  choose(tab, :hop)
  tab.click("Rebuild the nest to save this")
  light(tab)
  expect_stage_in_sight(tab, height)
  wait(10s)
  tab.click("Meet the chick")
  expect_stage_in_sight(tab, height)
}

test "the page stays where it is if the bird is in sight already" {
  (width, height) = each((390, 664), (1280, 800))
  tab = open_save(first_life(old_nest[..11]))
  tab.resize(width, height)
  choose(tab, :waltz)
  tab.hover("Ask for it")
  before = tab.bounding_box("Ask for it")
  tab.click("Ask for it")
  wait(1s)
  expect tab.bounding_box("Ask for it").y == before.y
}
