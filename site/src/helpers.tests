// The steps that the page tests share, and the questions that they ask of the page.
import json
import test_tabs { BoundingBox, BrowserTab, css, open_blank_tab, open_tab, wait }
import ./games { first_life, first_nest, wishful_nest }
import ./rules/lessons { Lesson }
import ./rules/nest { Place, place_count }
import ./rules/saves { Save, Taught, all_knowing, save_of }
import ./rules/wishes { Wish }

// Opening a game.

// Opens the game that `save_of` describes. Unless they've been used in this life, the things
// present are the cinnamon stick, the myrrh and the star anise.
pub fn open_game(taught: [Taught], past: [List<Taught>] = []) -> BrowserTab {
  open_save(save_of(taught, past: past))
}

pub fn open_save(save: Save, is_touched: Bool = false) -> BrowserTab {
  open_text(json.encode(save), is_touched: is_touched)
}

pub fn open_text(saved: Str, is_touched: Bool = false) -> BrowserTab {
  tab = open_blank_tab()
  if is_touched { tab.add_touch_screen() }
  tab.store(:local, "phoenix", saved)
  tab.visit("/")
  tab
}

pub fn open_nest_of(save: Save, is_touched: Bool = false) -> BrowserTab {
  tab = open_save(save, is_touched: is_touched)
  tab.click("Build the nest")
  tab
}

pub fn open_nest(is_touched: Bool = false) -> BrowserTab {
  open_nest_of(first_life(first_nest), is_touched: is_touched)
}

pub fn open_wishful_nest() -> BrowserTab { open_nest_of(first_life(wishful_nest)) }

// On every screen.

pub fn stored(tab: BrowserTab) -> Text? { tab.stored(:local, "phoenix") }

// The text of the one element that `selector` matches.
pub fn text_of(tab: BrowserTab, selector: Str) -> Text {
  texts = tab.texts(css(selector))
  expect texts.size == 1
  texts[0]
}

// The line that gives the bird's name, its life and the visit.
pub fn lifetime(tab: BrowserTab) -> Text { text_of(tab, ".lifetime p") }

pub fn open_wishes(tab: BrowserTab) -> List<Text> { tab.texts(css("button.wish strong")) }

pub fn wish_states(tab: BrowserTab) -> List<Text> { tab.texts(css(".wish .state")) }

pub fn lumps_in_jar(tab: BrowserTab) -> List<Text> { tab.texts(css(".jar :is(.count, small)")) }

pub fn choose(tab: BrowserTab, lesson: Lesson) { tab.click(css("#lesson-{lesson.name}")) }

pub fn ask_to_start_over(tab: BrowserTab) {
  tab.click("Chronicle")
  tab.click("Start over with a new egg")
}

pub fn start_over(tab: BrowserTab) {
  ask_to_start_over(tab)
  tab.click("Start over")
}

// What the chronicle says of each life's visits, latest first.
pub fn visits_in_chronicle(tab: BrowserTab) -> List<Text> {
  tab.click("Chronicle")
  lines = tab.texts(css(".entry .short")).map(it => it.replace("Night fell early. This life ", ""))
  tab.click("Close")
  lines
}

pub fn is_inside(box: BoundingBox, frame: BoundingBox) -> Bool {
  frame.x <= box.x
    and box.x + box.width <= frame.x + frame.width
    and frame.y <= box.y
    and box.y + box.height <= frame.y + frame.height
}

// On the roof.

pub fn caption(tab: BrowserTab) -> Text { text_of(tab, ".caption") }

// The card of the first, second or third thing that's present.
pub fn thing(number: Int) -> Text { css(".thing:nth-child({number})") }

// Spends a visit on a lesson, and ties it to the first thing that's present.
pub fn teach(tab: BrowserTab, lesson: Lesson) {
  choose(tab, lesson)
  tab.click(thing(1))
  tab.click(css("form .primary"))
}

pub fn ask_for(tab: BrowserTab, trick: Lesson) {
  choose(tab, trick)
  tab.click("Ask for it")
}

pub fn ask_for_night(tab: BrowserTab, to_give_up: Str) {
  tab.click("Let night fall")
  expect tab.has_text(css("dialog"), "This gives up {to_give_up} for good.")
}

pub fn let_night_fall(tab: BrowserTab, to_give_up: Str) {
  ask_for_night(tab, to_give_up)
  tab.click("Let it fall")
}

// In the nest.

pub const jar = css("#jar")
pub const rebuild_button = "Rebuild the nest to save this"

pub fn place(at: Place) -> Text { css("#place-{at}") }

pub fn warmth(tab: BrowserTab) -> Int? {
  figure = try text_of(tab, ".gauge h2").strip_prefix("Warmth for the egg: ")
  figure.strip_suffix(" of 30")?.to_int()
}

pub fn spared(tab: BrowserTab) -> List<Text> {
  var titles = List<Text>()
  for at in 0..place_count {
    label = tab.name_of(place(at))
    if label.cut_text(": ").1?.strip_suffix(", which is spared") is some(title) {
      titles.push(title)
    }
  }

  titles
}

pub fn lumps_laid(tab: BrowserTab) -> List<Int> {
  List.filled_by(place_count, at => at).filter(at => tab.count(css("#lump-{at}")) == 1)
}

pub fn move(tab: BrowserTab, from: Place, to: Place) {
  tab.click(place(from))
  tab.click(place(to))
}

// Lays a lump from the jar.
pub fn lay(tab: BrowserTab, to: Place) {
  tab.click(jar)
  tab.click(place(to))
}

// Rebuilds the nest to save the keepsake that lies `at`.
pub fn rebuild_to_save(tab: BrowserTab, at: Place) {
  tab.click(place(at))
  tab.click(rebuild_button)
}

// Rebuilds the nest to save the first keepsake that holds `lesson`.
pub fn rebuild_to_keep(tab: BrowserTab, lesson: Lesson) {
  choose(tab, lesson)
  tab.click(rebuild_button)
}

// Lights a nest that would hatch, which takes a yes.
pub fn light(tab: BrowserTab) {
  tab.click("Light the nest")
  tab.click("Light it")
}

// Lights the nest, sits through its fire and meets the chick.
pub fn hatch(tab: BrowserTab) {
  light(tab)
  wait(12s)
  tab.click("Meet the chick")
}

// Hatches a chick that knows every lesson, after fires that granted `grants`.
pub fn hatch_knowing_all(grants: [List<Wish>]) -> BrowserTab {
  tab = open_nest_of(all_knowing(grants: grants))
  rebuild_to_keep(tab, :sunrise)
  hatch(tab)
  tab
}

// Lights a nest that's too cool, and waits until its fire has gone out.
pub fn burn_too_cool(tab: BrowserTab) {
  tab.click("Light the nest")
  wait(10s)
}

// With another tab.

pub fn open_other_nest() -> BrowserTab {
  other = open_tab("/")
  other.click("Build the nest")
  other
}

// Saves a bird as another tab would. A tab that's frozen doesn't hear of it.
pub fn save_elsewhere(tab: BrowserTab, save: Save, is_heard: Bool = true) {
  tab.store(:local, "phoenix", json.encode(save), is_heard: is_heard)
}
