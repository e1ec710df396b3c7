import test_tabs { BrowserTab, css }
import ./helpers {
  burn_too_cool, choose, move, open_nest, open_nest_of, place, rebuild_to_keep, rebuild_to_save,
  stored, warmth,
}
import ./rules/hours { inner, outer }
import ./rules/lessons { Lesson }
import ./rules/saves { hop_on, save_of }

with test_tabs

// All that's saved and shown, apart from a tooltip, which follows the pointer.
fn snapshot(tab: BrowserTab) -> (Text?, List<Text>, Int) {
  (stored(tab), tab.texts(css("main")), tab.count(css(".held, .dragged")))
}

test "the nest shows the heat that each thing gets, and what the chick would know" {
  tab = open_nest()
  expect tab.count(css(".piece")) == 12
  expect warmth(tab) == 35
  expect tab.texts(css(".outlook"))
    == ["The egg will hatch, and the chick will keep 4 of its 12 memories."]
  expect tab.texts(css(".spared .exposure")) == ["0/2", "0/2", "5/6", "5/6"]
  expect tab.texts(css("#myrrh .numbers span")) == ["12/3", "4"]
  expect tab.texts(place(outer(3))) == ["9 heat"]
  expect tab.texts(css(".lesson.kept")) == ["Its own name", "Hop"]
  expect tab.texts(css(".lesson.kept_in_part")) == ["Glide", "Loop the loop"]
  expect tab.count(css(".lesson.lost")) == 8
  expect tab.name_of(place(inner(12))) == "Inner ring, 12 o'clock: brass bell, which is spared"
  expect tab.name_of(place(outer(5))) == "Outer ring, 5 o'clock: mitten, which burns"
}

test "one move can carry the fire round to the sheltered side" {
  tab = open_nest()
  move(tab, outer(4), outer(1))
  expect warmth(tab) == 43
  expect tab.count(css(".piece.spared")) == 0
  expect tab.has_text(css(".outlook"), "This would spare nothing")
}

test "two keepsakes change places, and stay so after a reload" {
  tab = open_nest()
  move(tab, outer(12), inner(4))
  tab.reload()
  tab.click("Build the nest")
  expect tab.is_visible("Inner ring, 4 o'clock: ribbon, which burns")
  expect tab.is_visible("Outer ring, 12 o'clock: myrrh, which is spared")
}

test "a keepsake is put back by Escape or a second press, and a gap can't be picked up" {
  tab = open_nest()
  before = snapshot(tab)
  tab.click(place(inner(12)))
  expect tab.texts(css(".keepsake-card p"))
    == ["It holds “Its own name”. Here it gets 5 heat, so it's spared."]
  tab.press("escape")
  expect snapshot(tab) == before
  move(tab, inner(6), inner(6))
  tab.click(place(outer(2)))
  expect snapshot(tab) == before
}

test "the nest can be rebuilt to save a memory that's chosen on the map" {
  tab = open_nest()
  rebuild_to_keep(tab, :cat)
  expect tab.is_focused("Outer ring, 12 o'clock: myrrh, which is spared")
  expect tab.is_visible("The cat, kept as a fragment")
  expect tab.has_text(css(".outlook"), "The egg will hatch")
}

test "a drag shows what its drop would do, and then does it" {
  tab = open_nest()
  tab.hover(place(outer(4)))
  tab.pointer_down()
  tab.hover(place(outer(1)))
  expect warmth(tab) == 43
  tab.pointer_up()
  expect tab.is_visible("Outer ring, 1 o'clock: jay feather, which burns")
  expect tab.count(css(".held")) == 0
}

test "a drag moves nothing if it ends off the nest, back home or with Escape" {
  tab = open_nest()
  before = snapshot(tab)
  tab.hover(place(outer(4)))
  tab.pointer_down()
  tab.hover(place(outer(1)))
  match each(0..3) {
    0 => tab.hover(css("h1"))
    1 => tab.hover(place(outer(4)))
    else => tab.press("escape")
  }

  tab.pointer_up()
  expect snapshot(tab) == before
}

test "a finger can drag, and a touch that's interrupted moves nothing" {
  tab = open_nest(is_touched: true)
  before = snapshot(tab)
  tab.finger_down(place(outer(4)), 30.0, 30.0)
  tab.finger_move(place(outer(1)), 30.0, 30.0)
  expect warmth(tab) == 43
  tab.cancel_touch()
  expect snapshot(tab) == before
  tab.tap(place(outer(4)))
  tab.tap(place(outer(1)))
  expect warmth(tab) == 43
}

test "whatever is in the hand is let go when the keeper goes to the roof, or lights a cool fire" {
  tab = open_nest()
  move(tab, inner(8), outer(10))
  tab.click(place(inner(12)))
  expect tab.count(css(".held, .keepsake-card")) == 2
  if each(true, false) {
    burn_too_cool(tab)
  } else {
    tab.click("Back to the roof")
    tab.click("Build the nest")
  }

  expect warmth(tab) == 29 and tab.count(css(".held, .keepsake-card")) == 0
}

test "a drag that's in the air when the keeper leaves the nest moves nothing" {
  tab = open_nest()
  before = stored(tab)
  tab.hover(place(outer(4)))
  tab.pointer_down()
  tab.hover(place(outer(1)))
  tab.press_in("Back to the roof", "enter")
  tab.pointer_up()
  expect tab.is_visible("Choose a lesson") and stored(tab) == before
}

test "Undo takes back moves and rebuilds one at a time" {
  tab = open_nest()
  move(tab, inner(6), inner(6))
  expect tab.is_disabled("Undo")
  move(tab, inner(8), outer(10))
  rebuild_to_keep(tab, :cat)
  tab.click("Undo")
  expect warmth(tab) == 29
  tab.click("Undo")
  expect warmth(tab) == 35
  move(tab, inner(8), outer(10))
  expect not tab.is_disabled("Undo")
}

test "a rebuild that changes nothing leaves Undo no step" {
  tab = open_nest()
  expect warmth(tab) == 35
  for myrrh in [inner(4), outer(12)] {
    rebuild_to_save(tab, myrrh)
    expect warmth(tab) == 38
  }

  tab.click("Undo")
  expect warmth(tab) == 35 and tab.is_disabled("Undo")
}

test "an heirloom is worn by every fire since its first memory, whatever it has taken since" {
  // The bell has come through two fires and the shell through one. Each was new at 6.
  things = Keepsake.all[..11] + [Keepsake.bell]
  tab = open_nest_of(save_of(hop_on(things), past: [
    [(:hop, :bell)],
    [(:flap, :bell), (:spark, :shell)],
  ]))
  for (lesson, facts) in [(Lesson.flap, "Catches at 4"), (:spark, "Catches at 5")] {
    choose(tab, lesson)
    expect tab.texts(css(".keepsake-card .catches")) == [facts]
  }
}
