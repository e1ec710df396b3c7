import json
import test_tabs { BrowserTab, becomes_true, css }
import ./games { chick_of_short_life, first_life, ten_visits }
import ./helpers {
  ask_for, ask_for_night, burn_too_cool, caption, hatch, lay, let_night_fall, lifetime, light,
  lumps_in_jar, move, open_game, open_save, open_wishes, rebuild_to_keep, spared, stored, teach,
  visits_in_chronicle, warmth,
}
import ./rules/hours { outer }
import ./rules/keepsakes { Keepsake }
import ./rules/lessons { Lesson }
import ./rules/phoenix { Phoenix }
import ./rules/saves { hop_on }

with test_tabs

fn known(tab: BrowserTab) -> List<Text> { tab.texts(css(".lesson:is(.whole, .fragment) .title")) }

test "a no changes nothing" {
  tab = open_save(first_life(ten_visits))
  (saved, things) = (stored(tab), tab.texts(css(".thing")))
  ask_for_night(tab, "2 visits")

  // The focus starts on the no, so a second Enter gives nothing up.
  match each(0..3) {
    0 => tab.click("Not yet")
    1 => tab.press("escape")
    else => tab.press("enter")
  }

  expect lifetime(tab) == "Ember · Life 1 · Visit 11 of 12" and tab.count(css("dialog")) == 0
  expect things.size == 3 and tab.texts(css(".thing")) == things
  expect stored(tab) == saved
}

test "after a yes it's the last night, and nothing brings the visits back" {
  set_time_limit(120s)
  tab = open_save(first_life(ten_visits))
  (lessons, wishes) = (known(tab), open_wishes(tab))
  let_night_fall(tab, "2 visits")
  expect tab.is_visible("Night has fallen early") and tab.is_focused("Build the nest")
  tab.click("Build the nest")
  expect tab.count(css(".piece")) == 10 and tab.is_disabled("Undo")
  expect ten_visits.all(((_, keepsake, _)) => tab.count(css(".piece#{keepsake.name}")) == 1)
  if each(true, false) { tab.click("Back to the roof") } else { tab.reload() }
  expect lifetime(tab) == "Ember · Life 1 · The last night"
  expect tab.count(css(".thing")) == 0 and not tab.is_visible("Let night fall")
  expect lessons.size == 10 and known(tab) == lessons and open_wishes(tab) == wishes
  ask_for(tab, :fetch)
  expect becomes_true(10s, () => tab.has_text(css(".caption"), "knows every step of “Fetch”"))
}

test "a short life's fire works as any other, and the chronicle counts its visits" {
  set_time_limit(120s)
  tab = open_save(first_life(ten_visits))
  let_night_fall(tab, "2 visits")
  tab.click("Build the nest")
  expect warmth(tab) == 29
  saved = stored(tab)
  burn_too_cool(tab)
  expect tab.has_text(css(".outlook"), "nothing was harmed") and stored(tab) == saved
  move(tab, outer(10), outer(7))
  expect warmth(tab) == 31
  hatch(tab)
  expect lifetime(tab) == "Ember · Life 2 · Visit 1 of 12" and tab.count(css(".thing")) == 3
  expect known(tab) == ["Its own name", "Your name", "Lullaby", "Spark"]
  expect lumps_in_jar(tab) == ["1 lump of frankincense"] and open_wishes(tab)[0] == "Fetch"
  expect visits_in_chronicle(tab) == ["had 10 visits."]
  tab.reload()
  expect visits_in_chronicle(tab) == ["had 10 visits."]
}

test "heirlooms that took no new memory are in a short life's nest, and frankincense can warm it" {
  set_time_limit(120s)
  tab = open_save(chick_of_short_life())
  for lesson in [Lesson.smoke_ring, :cat, :hop, :whistle, :peekaboo, :fetch] { teach(tab, lesson) }
  wishes = open_wishes(tab)
  let_night_fall(tab, "6 visits")
  tab.click("Build the nest")
  expect tab.count(css(".piece")) == 10 and (warmth(tab), lumps_in_jar(tab)) == (25, ["1"])
  for (heirloom, catches_at) in [("bell", 5), ("shell", 5), ("ribbon", 1), ("yarn", 1)] {
    expect tab.texts(css("#{heirloom} .exposure"))[0].ends_with("/{catches_at}")
  }

  lay(tab, outer(3))
  expect warmth(tab) == 30
  expect spared(tab) == ["brass bell", "seashell", "ribbon", "ball of yarn"]
  hatch(tab)
  expect open_wishes(tab) == wishes and lumps_in_jar(tab) == ["0 lumps of frankincense"]
  tab.reload()
  expect visits_in_chronicle(tab) == ["had 6 visits.", "had 10 visits."]
  bird = json.try_decode<Phoenix>(stored(tab) else "") else panic("it was refused")
  expect bird.piece(:bell).catches_at == 4
}

test "however young it was, the bird is drawn old, on the roof, in the nest and in the fire" {
  heirlooms = hop_on(Keepsake.all[..6])
  tab = open_game([], past: [heirlooms])
  ask_for(tab, :hop)
  let_night_fall(tab, "12 visits")
  expect tab.attribute(css(".scene"), "aria-label") == "An old phoenix on a rooftop"
  expect caption(tab) == "The phoenix is tired, and very warm. It's time to build the nest."
  expect (tab.count(css(".beads .given-up")), tab.count(css(".beads :is(.spent, .now)"))) == (12, 0)
  expect tab.count(css(".bird.gray-4")) == 1 and tab.count(css(".sun.out")) == 0
  tab.click("Build the nest")
  expect tab.count(css(".bird.gray-4")) == 1
  rebuild_to_keep(tab, :hop)
  light(tab)
  expect tab.count(css(".bird.gray-4")) == 1
}

test "with too few keepsakes to hatch the egg, the page says why night can't fall" {
  visits = each(0, 5)
  tab = open_game(hop_on(Keepsake.all[..visits]))
  saved = stored(tab)
  tab.click("Let night fall")
  expect tab.is_visible("Night can't fall yet") and not tab.is_visible("Let it fall")
  expect tab.has_text(css("dialog"), "The nest would have {visits} keepsakes,")
  tab.click("Close")
  expect tab.count(css("dialog")) == 0 and stored(tab) == saved
}
