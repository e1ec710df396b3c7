// Saved games and steps that the page tests share.
import json
import test_tabs { BrowserTab, css, open_blank_tab }
import ./rules/keepsakes { Keepsake }
import ./rules/lessons { Lesson }
import ./rules/memory { Memory, Tie }
import ./rules/nest { Nest, Place }
import ./rules/phoenix { PastLife }

// A memory, the thing that holds it, and where that lies in the nest.
pub type Laid = (Lesson, Keepsake, Place)

// Opens a game whose ties were all made in its first life. The things present are the first three
// of `Keepsake.all`, which are the cinnamon stick, the myrrh and the star anise.
pub fn open_game(laid: [Laid], visits: Int, life: Int = 1, is_touched: Bool = false) -> BrowserTab {
  memory = Memory { ties: laid.map(((lesson, keepsake, _)) => Tie { lesson, keepsake, life: 1 }) }
  var heap = Nest()
  for (_, keepsake, place) in laid { heap.move(keepsake, place) }
  past = List.filled(life - 1, PastLife { name: "Ember", memory, spared: memory.keepsakes() })
  basket: List<Keepsake> = Keepsake.all[..14 - visits]
  saved = json.fill(
    `{"memory": ?, "visits": ?, "nest": ?, "past": ?, "names": {"keeper": "Ada"}, "basket": ?}`,
    memory,
    visits,
    heap,
    past,
    basket,
  )

  tab = open_blank_tab()
  if is_touched { tab.add_touch_screen() }
  tab.store(:local, "phoenix", saved)
  tab.visit("/")
  tab
}

pub fn choose(tab: BrowserTab, lesson: Lesson) { tab.click(css("#lesson-{lesson.name}")) }

// Spends a visit on a lesson, and ties it to the first thing that's present.
pub fn teach(tab: BrowserTab, lesson: Lesson) {
  choose(tab, lesson)
  tab.click(css(".thing:first-child"))
  tab.click(css("form .primary"))
}

// An old bird's nest, in which everything on the far side of the egg burns:
//
// - The inner ring gives 2 × (3 + 4 + 3 + 3) = 26 warmth, and the outer 2 + 2 + 3 + 2 = 9.
// - The bell gets 2 from the phoenix and 3 from the cinnamon, which is one short of catching.
// - The shell gets 2 + 3 in the same way, and the ribbon and the yarn get nothing.
pub const old_nest: List<Laid> = [
  (:your_name, :cinnamon, 1),
  (:cat, :myrrh, 2),
  (:flap, :candle, 3),
  (:whistle, :orange, 4),
  (:lullaby, :feather, 10),
  (:spark, :mitten, 11),
  (:peekaboo, :pine_cone, 12),
  (:fetch, :lavender, 13),
  (:own_name, :bell, 0),
  (:hop, :shell, 5),
  (:glide, :ribbon, 6),
  (:loop_the_loop, :yarn, 17),
]

pub fn open_nest(is_touched: Bool = false) -> BrowserTab {
  tab = open_game(old_nest, visits: 12, is_touched: is_touched)
  tab.click("Build the nest")
  tab
}

pub fn light(tab: BrowserTab) {
  tab.click("Light the nest")
  tab.click("Light it")
}

pub fn place(number: Place) -> Text { css("#place-{number}") }

pub fn move(tab: BrowserTab, from: Place, to: Place) {
  tab.click(place(from))
  tab.click(place(to))
}
