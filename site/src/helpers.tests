// Saved games and steps that the page tests share.
import json
import test_tabs { BrowserTab, css, open_blank_tab, wait }
import ./rules/hours { inner, outer }
import ./rules/keepsakes { Keepsake }
import ./rules/lessons { Lesson }
import ./rules/nest { Place, place_count }
import ./rules/saves { Save, Taught, save_of }
import ./rules/wishes { Wish }

// A memory, the thing that holds it, and where that lies in the nest.
pub type Laid = (Lesson, Keepsake, Place)

// Opens the game that `save_of` describes. Unless they've been used in this life, the things
// present are the cinnamon stick, the myrrh and the star anise.
pub fn open_game(taught: [Taught], past: [List<Taught>] = []) -> BrowserTab {
  open_save(save_of(taught, past: past))
}

pub fn open_save(save: Save, is_touched: Bool = false) -> BrowserTab {
  tab = open_blank_tab()
  if is_touched { tab.add_touch_screen() }
  tab.store(:local, "phoenix", json.encode(save))
  tab.visit("/")
  tab
}

// A first life in which each of `laid` took a visit, with the earlier steps first.
pub fn first_life(laid: [Laid]) -> Save {
  taught = laid.map(((lesson, keepsake, _)) => (lesson, keepsake))
  var save = save_of(taught.sorted_by(((lesson, _)) => Int(lesson)))
  for (_, keepsake, place) in laid { save.nest.move(keepsake, place) }
  save
}

pub fn choose(tab: BrowserTab, lesson: Lesson) { tab.click(css("#lesson-{lesson.name}")) }

// Spends a visit on a lesson, and ties it to the first thing that's present.
pub fn teach(tab: BrowserTab, lesson: Lesson) {
  choose(tab, lesson)
  tab.click(css(".thing:first-child"))
  tab.click(css("form .primary"))
}

// An old bird's nest, in which everything on the far side of the egg burns:
//
// - The inner ring gives 2 × (3 + 4 + 3 + 3) = 26 warmth, and the outer 2 + 2 + 3 + 2 = 9.
// - The bell gets 2 from the phoenix and 3 from the cinnamon, which is one short of catching.
// - The shell gets 2 + 3 in the same way, and the ribbon and the yarn get nothing.
pub const old_nest: List<Laid> = [
  (:your_name, :cinnamon, inner(2)),
  (:cat, :myrrh, inner(4)),
  (:flap, :candle, inner(6)),
  (:whistle, :orange, inner(8)),
  (:lullaby, :feather, outer(4)),
  (:spark, :mitten, outer(5)),
  (:peekaboo, :pine_cone, outer(6)),
  (:fetch, :lavender, outer(7)),
  (:own_name, :bell, inner(12)),
  (:hop, :shell, inner(10)),
  (:glide, :ribbon, outer(12)),
  (:loop_the_loop, :yarn, outer(11)),
]

// This lies as `old_nest` does, but what it spares has all of the magpie's first wish, the
// beginning of the moth's and the end of the owl's.
pub const wishful_nest: List<Laid> = [
  (:smoke_ring, :cinnamon, inner(2)),
  (:cat, :myrrh, inner(4)),
  (:flap, :candle, inner(6)),
  (:whistle, :orange, inner(8)),
  (:hop, :feather, outer(4)),
  (:glide, :mitten, outer(5)),
  (:peekaboo, :pine_cone, outer(6)),
  (:fetch, :lavender, outer(7)),
  (:own_name, :bell, inner(12)),
  (:your_name, :shell, inner(10)),
  (:lullaby, :ribbon, outer(12)),
  (:spark, :yarn, outer(11)),
]

// Ten visits, laid for a nest of 29 warmth. The things present are the star anise, the jay feather
// and the paper boat.
pub const ten_visits: List<Laid> = [
  (:own_name, :bell, inner(12)),
  (:smoke_ring, :cinnamon, inner(2)),
  (:cat, :myrrh, inner(4)),
  (:hop, :candle, inner(6)),
  (:whistle, :orange, inner(8)),
  (:your_name, :shell, inner(10)),
  (:lullaby, :ribbon, outer(12)),
  (:peekaboo, :pine_cone, outer(6)),
  (:fetch, :lavender, outer(10)),
  (:spark, :yarn, outer(11)),
]

// The last night of a life with 14 keepsakes and 4 lumps, in which the gaps are at outer 6 to 9.
pub fn rich_life() -> Save {
  var save = save_of(Keepsake.all[..12].map(thing => (Lesson.hop, thing)), past: [
    [(:own_name, :bell), (:your_name, :shell)],
    [(:spark, :bell), (:smoke_ring, :shell)],
    [(:whistle, :bell), (:lullaby, :shell)],
    [(:peekaboo, :bell), (:fetch, :shell)],
  ])

  for at, wish in [Wish.your_name, :smoke_ring, :lullaby, :fetch] { save.past[at].granted = [wish] }
  save
}

pub fn open_nest(is_touched: Bool = false) -> BrowserTab {
  open_nest_of(first_life(old_nest), is_touched: is_touched)
}

pub fn open_nest_of(save: Save, is_touched: Bool = false) -> BrowserTab {
  tab = open_save(save, is_touched: is_touched)
  tab.click("Build the nest")
  tab
}

pub fn light(tab: BrowserTab) {
  tab.click("Light the nest")
  tab.click("Light it")
}

// Lights the nest, sits through its fire and meets the chick.
pub fn hatch(tab: BrowserTab) {
  light(tab)
  wait(12s)
  tab.click("Meet the chick")
}

pub fn open_wishes(tab: BrowserTab) -> List<Text> { tab.texts(css("button.wish strong")) }

pub fn wish_states(tab: BrowserTab) -> List<Text> { tab.texts(css(".wish .state")) }

pub fn place(number: Place) -> Text { css("#place-{number}") }

pub fn move(tab: BrowserTab, from: Place, to: Place) {
  tab.click(place(from))
  tab.click(place(to))
}

pub const jar = css("#jar")

pub fn lumps_in_jar(tab: BrowserTab) -> List<Text> { tab.texts(css(".jar :is(.count, small)")) }

pub fn warmth(tab: BrowserTab) -> Text {
  tab.texts(css(".gauge h2"))[0].replace("Warmth for the egg: ", "")
}

pub fn spared(tab: BrowserTab) -> List<Text> {
  var titles = List<Text>()
  for at in 0..place_count {
    label = tab.name_of(place(at))
    if label.cut_text(": ").1?.strip_suffix(", which is spared") is some(title) {
      titles.push(title)
    }
  }

  titles
}

pub fn lay(tab: BrowserTab, to: Place) {
  tab.click(jar)
  tab.click(place(to))
}
