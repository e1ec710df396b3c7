// Once a tab has caught up with another, all that it says and offers is true of the bird as it is.
import json
import test_tabs { BrowserTab, css, open_tab, wait }
import ./games { first_life, rich_life, short_life, ten_visits }
import ./helpers { ask_to_start_over, jar, lay, lifetime, open_nest_of, open_save, place, rebuild_button, rebuild_to_save, save_elsewhere, spared, stored, thing, warmth }
import ./rules/hours { inner, outer }
import ./rules/keepsakes { Keepsake }
import ./rules/saves { Save, hop_on, save_of }

with test_tabs

// The last night of the chick that hatches from `night`. Its twelve visits tied Hop to its
// heirlooms, and then to the first of `others`.
fn next_night(night: Save, others: [Keepsake]) -> Save {
  heirlooms = night.bird().inheritance().keepsakes()
  things = heirlooms + others.filter(it => not heirlooms.has(it))
  night.next_life(hop_on(things[..12]))
}

fn hold_the_myrrh() -> BrowserTab {
  tab = open_nest_of(short_life())
  expect warmth(tab) == 31
  tab.click(place(inner(4)))
  expect tab.texts(css(".keepsake-card h3")) == ["The myrrh"]
  tab
}

test "a keepsake that burned while this tab heard nothing is let go" {
  tab = hold_the_myrrh()
  later = next_night(short_life(), Keepsake.all.filter(it => it != :myrrh))

  // A tab that still hasn't heard catches up when it's asked to change something.
  is_heard = each(true, false)
  save_elsewhere(tab, later, is_heard: is_heard)
  if not is_heard { tab.click(rebuild_button) }
  expect lifetime(tab) == "Ember · Life 2 · The last night"
  expect tab.count(css(".held, .holding, .keepsake-card")) == 0
  expect stored(tab) == json.encode(later)
  rebuild_to_save(tab, later.nest.place_of(:bell))
  expect tab.has_text(css(".outlook"), "The egg will hatch") and spared(tab).has("brass bell")
}

test "a keepsake from an earlier nest is let go even if this nest has one like it" {
  tab = hold_the_myrrh()
  later = next_night(short_life(), Keepsake.all)
  save_elsewhere(tab, later)
  expect tab.count(css(".piece#myrrh")) == 1
  expect tab.count(css(".held, .holding, .keepsake-card")) == 0
  tab.click(place(later.nest.place_of(:myrrh)))
  expect tab.has_text(css(".keepsake-card"), "It holds “Hop”.")
}

// What another tab can do to `laden_night`. Only the first two leave it the same night.
type Change = keepsake_moved | lumps_moved | next_night | started_over | raised_alike | new_egg

// It has a lump at outer 6, and three in the jar.
fn laden_night() -> Save {
  var save = rich_life()
  save.nest.add_lump(outer(6))
  save
}

fn after(change: Change) -> Save {
  var save = laden_night()
  match change {
    :keepsake_moved => save.nest.move(:cinnamon, inner(2))
    :lumps_moved => {
      save.nest.remove_lump(outer(6))
      for hour in 7..=9 { save.nest.add_lump(outer(hour)) }
    }
    :next_night => {
      var bird = save.bird()
      bird.shelter(:bell)
      save = next_night(Save { ..save, nest: bird.nest }, Keepsake.all)
      save.nest.move(:acorn, outer(6))
      save.nest.add_lump(outer(6))
    }
    :started_over => save = short_life()
    :raised_alike => save.names.bird = "Sol"
    :new_egg => save = save_of([])
  }

  save
}

// Opens a new tab on the bird as it now is.
fn open_afresh(is_nesting: Bool = true) -> BrowserTab {
  tab = open_tab("/")
  expect tab.count(css(".alert")) == 0
  if is_nesting and tab.is_visible("Build the nest") { tab.click("Build the nest") }
  tab
}

type Pickable = keepsake | laid_lump | jar_lump

fn spot_of(thing: Pickable, save: Save) -> Text {
  match thing {
    :keepsake => place(save.nest.place_of(:cinnamon))
    :laid_lump => place(outer(6))
    :jar_lump => jar
  }
}

test "a tab goes on holding a thing only if it's still there to hold, on the very same night" {
  set_time_limit(120s)
  (thing, change) = (each(Pickable.all), each(Change.all))
  tab = open_nest_of(laden_night())
  tab.click(spot_of(thing, laden_night()))
  expect tab.count(css(".keepsake-card")) == 1
  save_elsewhere(tab, after(change))
  fresh = open_afresh()
  if change == :keepsake_moved or (change == :lumps_moved and thing == :keepsake) {
    fresh.click(spot_of(thing, after(change)))
  }

  expect tab.screen() == fresh.screen()
}

test "a drag that began in an earlier nest drops nothing in this one" {
  set_time_limit(120s)
  tab = open_nest_of(laden_night())
  tab.hover(spot_of(each(Pickable.all), laden_night()))
  tab.pointer_down()

  // A press only lifts a thing once the mouse has moved.
  if each(true, false) { tab.hover(place(outer(8))) }
  later = json.encode(after(:next_night))
  tab.store(:local, "phoenix", later)
  tab.hover(place(outer(9)))
  expect tab.count(css(".held, .loose, .keepsake-card")) == 0
  tab.pointer_up()
  expect stored(tab) == later
}

// All that the page puts up about the bird, and then leaves standing.
type Remark = refusal | night_question | fire_question | erase_question | notice | tooltip

const remarks = css("dialog:not([aria-label=Chronicle]), .notice, [role=tooltip]")

fn open_with(remark: Remark) -> BrowserTab {
  tab = match remark {
    :refusal => open_save(first_life(ten_visits[..1]))
    :night_question => open_save(first_life(ten_visits))
    :fire_question => open_nest_of(short_life())
    else => open_nest_of(laden_night())
  }

  match remark {
    :refusal | :night_question => tab.click("Let night fall")
    :fire_question => tab.click("Light the nest")
    :erase_question => ask_to_start_over(tab)
    :notice => {
      lay(tab, inner(4))
      tab.hover(css("h1"))
    }
    :tooltip => tab.hover(place(inner(12)))
  }

  wait(1s)
  expect tab.count(remarks) == 1
  tab
}

test "whatever a tab was saying or asking, once it catches up it says just what a new tab would" {
  set_time_limit(120s)
  remark = each(Remark.all)
  later = if each(true, false) { after(:keepsake_moved) } else { save_of([(:own_name, :top)]) }
  tab = open_with(remark)
  earlier = stored(tab)
  save_elsewhere(tab, later)
  fresh = open_afresh(is_nesting: remark is not :refusal | :night_question)
  if remark == :erase_question { fresh.click("Chronicle") }

  // A toast says that a question was withdrawn, and is drawn inside any dialog that's still open.
  said = css(".lifetime, main, dialog > :not(.toasts), [role=tooltip]")
  expect tab.texts(said) == fresh.texts(said)

  // Nor does it come back unasked, even for the bird that it was about.
  tab.store(:local, "phoenix", earlier)
  expect tab.count(remarks) == 0
}
