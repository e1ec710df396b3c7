// A tooltip lies over other things, and must never get between them and the mouse.
import test_tabs { BrowserTab, css, role, wait }
import ./helpers { inner, open_nest_of, outer, place }
import ./rules/keepsakes { Keepsake }
import ./rules/lessons { Lesson }
import ./rules/saves { Save, save_of }

with test_tabs

const tooltip = role(:tooltip)

const six_memories: List<Lesson> = [:own_name, :your_name, :cat, :moon, :hop, :flap]

// A last night on which the bell holds `lessons`. It lies at outer 12, the cinnamon is at inner 12,
// and outer 6 is a gap.
fn bell_holding(lessons: [Lesson]) -> Save {
  past = lessons.map(lesson => List.filled(1, (lesson, Keepsake.bell)))
  var save = save_of(Keepsake.all[..12].map(thing => (Lesson.hop, thing)), past: past)
  save.nest.move(:bell, outer(12))
  save.nest.move(:cinnamon, inner(0))
  save.nest.move(:shell, outer(6))
  save
}

test "the first press or drag reaches the keepsake under an heirloom's tooltip" {
  set_time_limit(120s)
  lessons: List<Lesson> = if each(true, false) { six_memories } else { Lesson.all }
  tab = open_nest_of(bell_holding(lessons))
  tab.hover(place(outer(12)))
  wait(1s)
  expect lessons.all(lesson => tab.has_text(tooltip, "“{lesson.title}”"))
  cinnamon = tab.bounding_box(place(inner(0)))
  expect tab.bounding_box(tooltip).overlaps(cinnamon)
  tab.point_at(place(inner(0)), cinnamon.width / 2.0, cinnamon.height / 2.0)
  tab.pointer_down()
  if each(true, false) {
    tab.pointer_up()
    expect tab.count(css("#cinnamon.held")) == 1
    expect tab.texts(css(".keepsake-card h3")) == ["The cinnamon stick"]
  } else {
    expect tab.name_of(place(outer(6))).ends_with("a gap")
    tab.hover(place(outer(6)))
    tab.pointer_up()
    expect tab.name_of(place(outer(6))).contains("cinnamon stick")
    expect tab.name_of(place(outer(12))).contains("brass bell")
  }
}
