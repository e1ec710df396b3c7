// A tooltip says what a keepsake holds. It lies over other things, and must never get between them
// and the mouse.
import test_tabs { BoundingBox, BrowserTab, css, role, wait }
import ./helpers { choose, jar, open_game, open_nest, open_nest_of, place, thing }
import ./rules/hours { inner, outer }
import ./rules/keepsakes { Keepsake }
import ./rules/lessons { Lesson }
import ./rules/nest { place_count }
import ./rules/saves { Save, hop_on, one_in_each_life, save_of }

with test_tabs

const tooltip = role(:tooltip)

const six_memories: List<Lesson> = [:own_name, :your_name, :cat, :moon, :hop, :flap]

// A last night on which the bell holds `lessons`. It lies at outer 12, the cinnamon is at inner 12,
// and outer 6 is a gap.
fn bell_holding(lessons: [Lesson]) -> Save {
  past = one_in_each_life(lessons, :bell)
  var save = save_of(hop_on(Keepsake.all[..12]), past: past)
  save.nest.move(:bell, outer(12))
  save.nest.move(:cinnamon, inner(12))
  save.nest.move(:shell, outer(6))
  save
}

test "resting the pointer on a keepsake says what it holds" {
  tab = open_nest()
  tab.hover(place(outer(12)))
  wait(1s)
  expect tab.texts(role(:tooltip)) == ["The ribbon holds “Glide”"]
}

test "the first press or drag reaches the keepsake under an heirloom's tooltip" {
  set_time_limit(120s)
  lessons: List<Lesson> = if each(true, false) { six_memories } else { Lesson.all }
  tab = open_nest_of(bell_holding(lessons))
  tab.hover(place(outer(12)))
  wait(1s)
  expect lessons.all(lesson => tab.has_text(tooltip, "“{lesson.title}”"))
  cinnamon = tab.bounding_box(place(inner(12)))
  expect tab.bounding_box(tooltip).overlaps(cinnamon)
  tab.point_at(place(inner(12)), cinnamon.width / 2.0, cinnamon.height / 2.0)
  tab.pointer_down()
  if each(true, false) {
    tab.pointer_up()
    expect tab.count(css("#cinnamon.held")) == 1
    expect tab.texts(css(".keepsake-card h3")) == ["The cinnamon stick"]
  } else {
    expect tab.name_of(place(outer(6))).ends_with("a gap")
    tab.hover(place(outer(6)))
    tab.pointer_up()
    expect tab.name_of(place(outer(6))).contains("cinnamon stick")
    expect tab.name_of(place(outer(12))).contains("brass bell")
  }
}

// Brings up the tooltip of `target`, by the mouse or by the keyboard.
fn show_tooltip(tab: BrowserTab, target: Str, is_by_key: Bool) -> BoundingBox {
  if is_by_key {
    tab.press_in(target, "shift+tab")
    tab.press("tab")
  } else {
    tab.hover(target)
  }

  wait(1s)
  tab.bounding_box(tooltip)
}

// Moves the mouse from the tooltip of `target` to each of `controls` that it lies over.
fn expect_to_give_way(tab: BrowserTab, target: Str, controls: [Text], is_by_key: Bool = false) {
  tip = show_tooltip(tab, target, is_by_key)
  covered = controls.filter(control => tab.bounding_box(control).overlaps(tip))
  expect not covered.is_empty()
  for control in covered {
    _ = show_tooltip(tab, target, is_by_key)
    box = tab.bounding_box(control)
    tab.point_at(control, box.width / 2.0, box.height / 2.0)
    wait(500ms)
    expect tab.count(tooltip) == 0
      or not tab.bounding_box(tooltip).overlaps(tab.bounding_box(control))
  }
}

test "in the nest, no tooltip keeps the mouse from a place, or goes on hiding it" {
  set_time_limit(120s)
  (width, height, memories, at) = each(
    (1280, 800, 1, inner(12)),
    (1280, 800, 23, outer(12)),
    (962, 601, 12, outer(4)),
    (320, 700, 23, outer(8)),
  )

  var save = bell_holding(Lesson.all[..memories])
  save.nest.move(:bell, at)
  tab = open_nest_of(save)
  tab.resize(width, height)
  places = List.filled_by(place_count, place) + [jar]
  expect_to_give_way(tab, place(at), places, is_by_key: each(false, true))
}

test "on the roof, no tooltip keeps the mouse from a button either" {
  set_time_limit(120s)
  tab = open_game([], past: one_in_each_life(Lesson.all, :myrrh))
  tab.resize(390, 800)
  expect_to_give_way(tab, css(".wishes .jar"), ["Let night fall"])
  choose(tab, :hop)
  wait(1s)
  expect_to_give_way(tab, thing(2), ["Ask for it"])
}

test "all that an heirloom in the nest holds can be read, however small the window is" {
  set_time_limit(120s)
  tab = open_nest_of(bell_holding(Lesson.all))
  for (width, height) in [(1280, 800), (320, 700), (844, 390), (568, 320)] {
    tab.resize(width, height)
    tab.hover(css("h1"))
    tip = show_tooltip(tab, place(outer(12)), false)
    expect Lesson.all.all(lesson => tab.has_text(tooltip, "“{lesson.title}”"))
    expect tip.x >= 0.0 and tip.x + tip.width <= F64(width)
    expect tip.y >= 0.0 and tip.y + tip.height <= F64(height)
  }

  tab.click(place(outer(12)))
  expect Lesson.all.all(lesson => tab.has_text(css(".keepsake-card"), "“{lesson.title}”"))
}

test "all that an heirloom holds can be read, by pointer or by keyboard" {
  set_time_limit(120s)
  tab = open_game([], past: one_in_each_life(Lesson.all, :cinnamon))
  tab.resize(1280, 800)
  if each(true, false) {
    tab.hover(thing(1))
  } else {
    tab.press_in(css("#lesson-sunrise"), "tab")
    expect tab.is_focused(thing(1))
  }

  wait(1s)
  for list in [role(:tooltip), css(".thing small")] {
    expect tab.has_text(list, "Holds 23 memories: “Its own name”, ")
    expect Lesson.all.all(lesson => tab.has_text(list, "“{lesson.title}”"))
  }

  tip = tab.bounding_box(role(:tooltip))
  expect tip.x >= 0.0 and tip.x + tip.width <= 1280.0 and tip.y >= 0.0
  expect not tab.bounding_boxes(css("form .primary, .wish")).any(box => box.overlaps(tip))
}
