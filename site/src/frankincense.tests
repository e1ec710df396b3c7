import test_tabs { BrowserTab, becomes_true, css, wait }
import ./games { night_with_one_lump, rich_life }
import ./helpers {
  burn_too_cool, hatch, jar, lay, light, lumps_in_jar, lumps_laid, move, open_nest, open_nest_of,
  open_wishes, open_wishful_nest, place, rebuild_to_save, spared, stored, teach, text_of, warmth,
  wish_states,
}
import ./rules/hours { inner, outer }

with test_tabs

const notice = css(".notice")

test "a granted wish puts one lump in the jar, and nothing else does" {
  set_time_limit(120s)
  tab = open_wishful_nest()
  expect lumps_in_jar(tab) == ["0"]
  tab.click(jar)
  expect tab.has_text(notice, "The jar is empty.")
  move(tab, inner(8), outer(9))
  burn_too_cool(tab)
  expect lumps_in_jar(tab) == ["0"]
  move(tab, outer(9), inner(8))
  hatch(tab)
  expect lumps_in_jar(tab) == ["1 lump of frankincense"]
  teach(tab, :whistle)
  tab.reload()
  expect lumps_in_jar(tab) == ["1 lump of frankincense"]
}

test "a cool fire uses no lump, and one that hatches uses the lump that burned" {
  set_time_limit(120s)
  tab = open_nest_of(night_with_one_lump())
  expect warmth(tab) == 26
  lay(tab, outer(10))
  expect (warmth(tab), lumps_in_jar(tab)) == (26, ["0"])
  burn_too_cool(tab)
  expect tab.is_visible("Outer ring, 10 o'clock: lump of frankincense, which is spared")
  move(tab, outer(10), outer(2))
  expect warmth(tab) == 31
  expect wish_states(tab) == List.filled(3, "Would be granted")
  light(tab)
  expect becomes_true(10s, () => tab.is_visible("The lump of frankincense catches."))
  wait(12s)
  tab.click("Meet the chick")
  expect lumps_in_jar(tab) == ["3 lumps of frankincense"]
  expect open_wishes(tab) == ["Hide and seek", "Juggle embers", "The moon"]
}

test "a cool fire costs nothing, even if a lump catches in it" {
  set_time_limit(120s)
  tab = open_nest_of(night_with_one_lump())
  move(tab, inner(4), outer(9))
  lay(tab, inner(4))
  expect warmth(tab) == 28
  expect tab.is_visible("Inner ring, 4 o'clock: lump of frankincense, which burns")
  before = stored(tab)
  burn_too_cool(tab)
  expect tab.has_text(css(".outlook"), "nothing was harmed")
  expect stored(tab) == before and lumps_laid(tab) == [inner(4)]
}

test "a rebuild returns the lump to the jar, and Undo puts the whole nest back" {
  tab = open_nest_of(night_with_one_lump())
  lay(tab, inner(2))
  expect (warmth(tab), spared(tab)) == (44, ["clove orange"])
  expect wish_states(tab)
    == ["Would miss “Its own name”", "Would miss “Spark”", "Would miss “Whistle”"]
  before = stored(tab)
  rebuild_to_save(tab, inner(12))
  expect tab.has_text(css(".outlook"), "The egg will hatch") and spared(tab).has("brass bell")
  expect lumps_laid(tab) == [] and lumps_in_jar(tab) == ["1"]
  tab.click("Undo")
  expect lumps_laid(tab) == [inner(2)] and lumps_in_jar(tab) == ["0"]
  expect stored(tab) == before
}

test "a lump that doesn't burn goes back in the jar, but doesn't count as something spared" {
  set_time_limit(120s)
  tab = open_nest_of(night_with_one_lump())
  move(tab, outer(3), inner(2))
  lay(tab, outer(9))
  expect (warmth(tab), spared(tab)) == (37, ["clove orange", "lump of frankincense"])
  move(tab, outer(8), outer(2))
  expect (warmth(tab), spared(tab)) == (40, ["lump of frankincense"])
  expect tab.is_disabled("Light the nest")
  expect tab.has_text(css(".outlook"), "nothing but frankincense")
  expect wish_states(tab) == List.filled(3, "No hatching, so no promise")
  tab.click("Undo")
  hatch(tab)
  expect lumps_in_jar(tab) == ["1 lump of frankincense"]
  expect open_wishes(tab) == ["Fetch", "Smoke ring", "Lullaby"]
}

test "three lumps can be laid, and the page says why a fourth can't" {
  tab = open_nest_of(rich_life())
  expect tab.count(css(".piece")) == 14 and lumps_in_jar(tab) == ["4"]
  for hour in 6..=8 { lay(tab, outer(hour)) }
  expect tab.name_of(place(outer(9))).ends_with("a gap")
  if each(true, false) { lay(tab, outer(9)) } else { tab.drag(jar, place(outer(9))) }
  expect lumps_laid(tab) == [outer(6), outer(7), outer(8)] and lumps_in_jar(tab) == ["1"]
  expect tab.has_text(notice, "A nest takes no more than 3 lumps of frankincense.")
  expect tab.count(css(".held, .loose")) == 0
}

test "the rules beside the nest speak of lumps only if there are any" {
  last_rule = ".fire-rules li:last-child"
  expect text_of(open_nest_of(rich_life()), last_rule)
    == "Up to 3 lumps from the jar can go in gaps. Each catches at 2 and gives 5 heat."
  expect text_of(open_nest(), last_rule)
    == "All that burns warms the egg, and the inner ring counts double."
}

test "pressing the jar trades a keepsake for a lump, whose card says where it can go" {
  tab = open_nest_of(rich_life())
  tab.click(place(inner(12)))
  tab.click(jar)
  expect tab.name_of(place(inner(12))).contains("cinnamon stick")
  expect tab.texts(css(".keepsake-card :is(h3, .catches, .gives)"))
    == ["A lump of frankincense", "Catches at 2", "Gives 5 heat"]
  expect text_of(tab, ".keepsake-card p").ends_with("Choose a gap for it.")
  tab.click(place(outer(6)))
  tab.click(place(outer(6)))
  expect lumps_in_jar(tab) == ["3"]
  expect text_of(tab, ".keepsake-card p")
    .ends_with("Choose a place for it, or the jar to put it back.")
  tab.click(jar)
  expect lumps_in_jar(tab) == ["4"] and tab.count(css(".keepsake-card")) == 0
}

type Way = clicks | keys | taps | mouse_drag | finger_drag

fn carry(tab: BrowserTab, way: Way, from: Str, to: Str) {
  match way {
    :clicks => for target in [from, to] { tab.click(target) }
    :keys => for target in [from, to] { tab.press_in(target, "enter") }
    :taps => for target in [from, to] { tab.tap(target) }
    :mouse_drag => tab.drag(from, to)
    :finger_drag => {
      tab.finger_down(from, 30.0, 30.0)
      tab.finger_move(to, 30.0, 30.0)
      tab.finger_up()
    }
  }
}

test "a lump is laid, moved, swapped and put back in any way, and Undo takes back each" {
  set_time_limit(120s)
  way = each(Way.all)
  tab = open_nest_of(night_with_one_lump(), is_touched: way is :taps | :finger_drag)
  carry(tab, way, jar, place(outer(10)))
  expect lumps_laid(tab) == [outer(10)] and lumps_in_jar(tab) == ["0"]
  carry(tab, way, place(outer(10)), place(outer(12)))
  expect lumps_laid(tab) == [outer(12)] and tab.name_of(place(outer(10))).contains("ribbon")
  carry(tab, way, place(outer(11)), place(outer(12)))
  expect lumps_laid(tab) == [outer(11)] and tab.name_of(place(outer(12))).contains("yarn")
  carry(tab, way, place(outer(11)), jar)
  expect lumps_laid(tab) == [] and lumps_in_jar(tab) == ["1"]
  for earlier in [outer(11), outer(12), outer(10)] {
    tab.click("Undo")
    expect lumps_laid(tab) == [earlier] and lumps_in_jar(tab) == ["0"]
  }

  tab.click("Undo")
  expect lumps_laid(tab) == [] and lumps_in_jar(tab) == ["1"] and tab.is_disabled("Undo")
}

test "a drag from the jar shows what its drop would do, and Escape leaves the lump in the jar" {
  tab = open_nest_of(night_with_one_lump())
  tab.hover(jar)
  tab.pointer_down()
  tab.hover(place(outer(2)))
  expect (warmth(tab), lumps_in_jar(tab)) == (31, ["0"])
  expect tab.count(css(".dragged")) == 1 and tab.is_disabled("Light the nest")
  tab.hover(place(outer(3)))
  expect warmth(tab) == 26 and tab.count(css(".loose")) == 1
  tab.press("escape")
  tab.pointer_up()
  expect lumps_in_jar(tab) == ["1"] and tab.is_disabled("Undo")
}

test "a lump from the jar goes only in a gap, a keepsake never in the jar, and like lumps don't swap" {
  tab = open_nest_of(rich_life())
  lay(tab, outer(6))
  lay(tab, outer(7))
  before = stored(tab)
  lay(tab, each(inner(2), outer(6)))
  expect tab.has_text(notice, "has to go in a gap")
  tab.drag(place(inner(2)), jar)
  move(tab, outer(6), outer(7))
  expect stored(tab) == before
}

test "however often a lump is refused, one notice shows, in view and over no wish or button" {
  set_time_limit(120s)
  (width, height) = each((1280, 800), (390, 664), (1024, 400))
  tab = open_nest_of(night_with_one_lump())
  tab.resize(width, height)
  for _ in 0..3 { lay(tab, inner(4)) }
  wait(1s)
  expect tab.texts(css(".notice, .toast")) == ["A lump from the jar has to go in a gap."]
  box = tab.bounding_box(notice)
  expect box.y >= 0.0 and box.y + box.height <= F64(height)
  expect not tab.bounding_boxes(css("main button, .wish")).any(other => other.overlaps(box))
}

test "a notice goes five seconds after the latest refusal, or as soon as something is picked up" {
  tab = open_nest_of(night_with_one_lump())
  for _ in 0..2 {
    lay(tab, inner(4))
    wait(4s)
    expect tab.count(notice) == 1
  }

  if each(true, false) { wait(2s) } else { tab.click(jar) }
  expect tab.count(notice) == 0
}
