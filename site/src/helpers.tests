// The steps that the page tests share.
import json
import test_tabs { BrowserTab, css, open_blank_tab, wait }
import ./games { first_life, old_nest }
import ./rules/lessons { Lesson }
import ./rules/nest { Place, place_count }
import ./rules/saves { Save, Taught, save_of }

// Opens the game that `save_of` describes. Unless they've been used in this life, the things
// present are the cinnamon stick, the myrrh and the star anise.
pub fn open_game(taught: [Taught], past: [List<Taught>] = []) -> BrowserTab {
  open_save(save_of(taught, past: past))
}

pub fn open_save(save: Save, is_touched: Bool = false) -> BrowserTab {
  tab = open_blank_tab()
  if is_touched { tab.add_touch_screen() }
  tab.store(:local, "phoenix", json.encode(save))
  tab.visit("/")
  tab
}

pub fn choose(tab: BrowserTab, lesson: Lesson) { tab.click(css("#lesson-{lesson.name}")) }

// Spends a visit on a lesson, and ties it to the first thing that's present.
pub fn teach(tab: BrowserTab, lesson: Lesson) {
  choose(tab, lesson)
  tab.click(css(".thing:first-child"))
  tab.click(css("form .primary"))
}

pub fn open_nest(is_touched: Bool = false) -> BrowserTab {
  open_nest_of(first_life(old_nest), is_touched: is_touched)
}

pub fn open_nest_of(save: Save, is_touched: Bool = false) -> BrowserTab {
  tab = open_save(save, is_touched: is_touched)
  tab.click("Build the nest")
  tab
}

pub fn light(tab: BrowserTab) {
  tab.click("Light the nest")
  tab.click("Light it")
}

// Lights the nest, sits through its fire and meets the chick.
pub fn hatch(tab: BrowserTab) {
  light(tab)
  wait(12s)
  tab.click("Meet the chick")
}

pub fn open_wishes(tab: BrowserTab) -> List<Text> { tab.texts(css("button.wish strong")) }

pub fn wish_states(tab: BrowserTab) -> List<Text> { tab.texts(css(".wish .state")) }

pub fn place(number: Place) -> Text { css("#place-{number}") }

pub fn move(tab: BrowserTab, from: Place, to: Place) {
  tab.click(place(from))
  tab.click(place(to))
}

pub const jar = css("#jar")

pub fn lumps_in_jar(tab: BrowserTab) -> List<Text> { tab.texts(css(".jar :is(.count, small)")) }

pub fn warmth(tab: BrowserTab) -> Text {
  tab.texts(css(".gauge h2"))[0].replace("Warmth for the egg: ", "")
}

pub fn spared(tab: BrowserTab) -> List<Text> {
  var titles = List<Text>()
  for at in 0..place_count {
    label = tab.name_of(place(at))
    if label.cut_text(": ").1?.strip_suffix(", which is spared") is some(title) {
      titles.push(title)
    }
  }

  titles
}

pub fn lay(tab: BrowserTab, to: Place) {
  tab.click(jar)
  tab.click(place(to))
}
