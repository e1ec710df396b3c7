// Tabs share one phoenix, and one that's frozen or in the background can miss what another does.
// Once it has caught up, all that it says and offers is true of the bird as it is.
import json
import test_tabs { BrowserTab, css, open_tab, wait }
import ./games { first_life, first_nest, night_with_one_lump, rich_life, short_life, ten_visits }
import ./helpers {
  ask_for, ask_for_night, ask_to_start_over, hatch, jar, lay, let_night_fall, lifetime, light,
  lumps_in_jar, lumps_laid, move, open_game, open_nest, open_nest_of, open_other_nest, open_save,
  open_wishful_nest, place, rebuild_button, rebuild_to_keep, rebuild_to_save, save_elsewhere,
  spared, start_over, stored, teach, thing, warmth,
}
import ./rules/hours { inner, outer }
import ./rules/keepsakes { Keepsake }
import ./rules/saves { Save, Taught, hop_on, save_of }

with test_tabs

// Sharing the bird.

test "two tabs raise the same bird" {
  first = open_game([])
  second = open_tab("/")
  second.click(thing(1))
  teach(first, :hop)
  expect second.is_disabled("Teach it")
  teach(second, :flap)
  expect first.texts(css(".lesson.whole")) == ["Hop", "Flap"]
}

test "night that falls in one tab ends the visits in another" {
  tab = open_save(first_life(ten_visits))
  ask_for_night(tab, "2 visits")
  let_night_fall(open_tab("/"), "2 visits")
  saved = stored(tab)
  expect tab.count(css("dialog")) == 0
  expect lifetime(tab) == "Ember · Life 1 · The last night" and tab.count(css(".thing")) == 0
  expect stored(tab) == saved
}

test "an egg that hatches in one tab sends another back to the roof" {
  tab = open_nest()
  other = open_other_nest()
  move(other, outer(12), outer(4))
  light(other)
  expect lifetime(tab) == "Ember · Life 2 · Visit 1 of 12"
  expect tab.is_visible("Choose a lesson")
}

test "two tabs can't both use the one lump" {
  tab = open_nest_of(night_with_one_lump())
  other = open_other_nest()
  tab.click(jar)
  lay(other, outer(2))
  tab.click(place(outer(10)))
  expect lumps_laid(tab) == [outer(2)]

  // Nor can both put it back.
  tab.click(place(outer(2)))
  other.click(place(outer(2)))
  other.click(jar)
  tab.click(jar)
  expect lumps_in_jar(tab) == ["1"] and lumps_in_jar(other) == ["1"]
}

test "a wish that another tab has granted is no longer marked" {
  tab = open_wishful_nest()
  other = open_tab("/")
  other.click(css("#wish-magpie"))
  expect other.count(css(".lesson.wished")) == 2
  hatch(tab)
  expect other.count(css(".lesson.wished")) == 0
}

// Changing a bird that another tab has changed first.

// Each way that the page has to change the saved phoenix.
type Deed = visiting | letting_night_fall | moving | rebuilding | undoing | lighting | starting_over

fn Deed.is_by_day(self) -> Bool { self is :visiting | :letting_night_fall }

fn open_for(deed: Deed) -> BrowserTab {
  if deed.is_by_day() { return open_save(first_life(first_nest[..11])) }
  tab = open_nest()
  move(tab, outer(12), outer(11))
  tab
}

fn carry_out(tab: BrowserTab, deed: Deed) {
  match deed {
    :visiting => teach(tab, :hop)
    :letting_night_fall => let_night_fall(tab, "1 visit")
    :moving => move(tab, inner(8), outer(10))
    :rebuilding => rebuild_to_keep(tab, :cat)
    :undoing => tab.click("Undo")
    :lighting => light(tab)
    :starting_over => start_over(tab)
  }

  wait(1s)
}

// Gives the saved bird another name, as another tab would while this one is frozen.
fn rename_unheard(tab: BrowserTab) -> Text? {
  var elsewhere = json.decode<Save>(stored(tab) else "")
  elsewhere.names.bird = "Sol"
  save_elsewhere(tab, elsewhere, is_heard: false)
  stored(tab)
}

test "nothing is saved over a change that the keeper hasn't seen, and the tab then catches up" {
  set_time_limit(120s)
  deed = each(Deed.all)
  tab = open_for(deed)
  elsewhere = rename_unheard(tab)
  carry_out(tab, deed)
  expect stored(tab) == elsewhere
  expect tab.texts(css(".lifetime strong")) == ["Sol"]
}

test "with no other tab each change is made, even if there's no room to save it" {
  set_time_limit(120s)
  deed = each(Deed.all)
  tab = open_for(deed)
  tab.set_storage_full(true)

  // After this the page is ahead of what's saved, which mustn't pass for another tab's work.
  if not deed.is_by_day() { move(tab, outer(11), outer(12)) }
  before = tab.texts(css(".lifetime, .gauge, .outlook"))
  labels = nest_labels(tab)
  carry_out(tab, deed)
  expect tab.count(css(".toast"), showing: "another tab") == 0
  expect (tab.texts(css(".lifetime, .gauge, .outlook")), nest_labels(tab)) != (before, labels)
}

fn nest_labels(tab: BrowserTab) -> List<Text> {
  List.filled_by(tab.count(css(".place")), at => tab.name_of(place(at)))
}

test "Undo doesn't erase a move that was made while this tab was frozen" {
  tab = open_nest()
  move(tab, inner(8), outer(10))
  var rebuilt = first_life(first_nest)
  rebuilt.nest.move(:bell, outer(3))
  save_elsewhere(tab, rebuilt, is_heard: false)
  tab.click("Undo")
  expect tab.name_of(place(outer(3))) == "Outer ring, 3 o'clock: brass bell, which burns"
}

test "Undo doesn't take back a move once another tab has made one" {
  tab = open_nest()
  move(tab, inner(8), outer(10))
  expect not tab.is_disabled("Undo")
  move(open_other_nest(), outer(12), outer(11))
  expect tab.is_disabled("Undo")
}

// What was playing.

test "a performance stops when another tab changes the bird" {
  tab = open_game([(:hop, :bell)])
  ask_for(tab, :flap)
  wait(1m)
  expect tab.count(css(".thought")) == 1
  teach(open_tab("/"), :flap)
  expect tab.count(css(".thought")) == 0
}

test "a visit in another tab sends the guests away" {
  tab = open_wishful_nest()
  hatch(tab)
  wait(10s)
  expect tab.count(css(".visitor, .skip")) == 2
  teach(open_tab("/"), :whistle)
  expect tab.count(css(".visitor, .skip")) == 0
}

test "a tab that was left at a hatching shows the bird that starting over would erase" {
  tab = open_nest()
  light(tab)
  wait(10s)
  teach(open_tab("/"), :flap)
  tab.click("Chronicle")
  expect tab.texts(css(".entry h3")) == ["Life 1: Ember"]
  expect lifetime(tab) == "Ember · Life 2 · Visit 2 of 12"
}

// What was picked up.

// The last night of the chick that hatches from `night`. Its twelve visits tied Hop to its
// heirlooms, and then to the first of `others`.
fn next_night(night: Save, others: [Keepsake]) -> Save {
  heirlooms = night.bird().inheritance().keepsakes()
  things = heirlooms + others.filter(it => not heirlooms.has(it))
  night.next_life(hop_on(things[..12]))
}

fn hold_the_myrrh() -> BrowserTab {
  tab = open_nest_of(short_life())
  expect warmth(tab) == 31
  tab.click(place(inner(4)))
  expect tab.texts(css(".keepsake-card h3")) == ["The myrrh"]
  tab
}

test "a keepsake that burned while this tab heard nothing is let go" {
  tab = hold_the_myrrh()
  later = next_night(short_life(), Keepsake.all.filter(it => it != :myrrh))

  // A tab that still hasn't heard catches up when it's asked to change something.
  is_heard = each(true, false)
  save_elsewhere(tab, later, is_heard: is_heard)
  if not is_heard { tab.click(rebuild_button) }
  expect lifetime(tab) == "Ember · Life 2 · The last night"
  expect tab.count(css(".held, .holding, .keepsake-card")) == 0
  expect stored(tab) == json.encode(later)
  rebuild_to_save(tab, later.nest.place_of(:bell))
  expect tab.has_text(css(".outlook"), "The egg will hatch") and spared(tab).has("brass bell")
}

test "a keepsake from an earlier nest is let go even if this nest has one like it" {
  tab = hold_the_myrrh()
  later = next_night(short_life(), Keepsake.all)
  save_elsewhere(tab, later)
  expect tab.count(css(".piece#myrrh")) == 1
  expect tab.count(css(".held, .holding, .keepsake-card")) == 0
  tab.click(place(later.nest.place_of(:myrrh)))
  expect tab.has_text(css(".keepsake-card"), "It holds “Hop”.")
}

// What another tab can do to `laden_night`. Only the first two leave it the same night.
type Change = keepsake_moved | lumps_moved | next_night | started_over | raised_alike | new_egg

// It has a lump at outer 6, and three in the jar.
fn laden_night() -> Save {
  var save = rich_life()
  save.nest.add_lump(outer(6))
  save
}

fn after(change: Change) -> Save {
  var save = laden_night()
  match change {
    :keepsake_moved => save.nest.move(:cinnamon, inner(2))
    :lumps_moved => {
      save.nest.remove_lump(outer(6))
      for hour in 7..=9 { save.nest.add_lump(outer(hour)) }
    }
    :next_night => {
      var bird = save.bird()
      bird.rebuild(:bell)
      save = next_night(Save { ..save, nest: bird.nest }, Keepsake.all)
      save.nest.move(:acorn, outer(6))
      save.nest.add_lump(outer(6))
    }
    :started_over => save = short_life()
    :raised_alike => save.names.bird = "Sol"
    :new_egg => save = save_of([])
  }

  save
}

// Opens a new tab on the bird as it now is.
fn open_afresh(is_nesting: Bool = true) -> BrowserTab {
  tab = open_tab("/")
  expect tab.count(css(".alert")) == 0
  if is_nesting and tab.is_visible("Build the nest") { tab.click("Build the nest") }
  tab
}

type Pickable = keepsake | laid_lump | jar_lump

fn spot_of(thing: Pickable, save: Save) -> Text {
  match thing {
    :keepsake => place(save.nest.place_of(:cinnamon))
    :laid_lump => place(outer(6))
    :jar_lump => jar
  }
}

test "a tab goes on holding a thing only if it's still there to hold, on the very same night" {
  set_time_limit(120s)
  (thing, change) = (each(Pickable.all), each(Change.all))
  tab = open_nest_of(laden_night())
  tab.click(spot_of(thing, laden_night()))
  expect tab.count(css(".keepsake-card")) == 1
  save_elsewhere(tab, after(change))
  fresh = open_afresh()
  if change == :keepsake_moved or (change == :lumps_moved and thing == :keepsake) {
    fresh.click(spot_of(thing, after(change)))
  }

  expect tab.screen() == fresh.screen()
}

test "a drag that began in an earlier nest drops nothing in this one" {
  set_time_limit(120s)
  tab = open_nest_of(laden_night())
  tab.hover(spot_of(each(Pickable.all), laden_night()))
  tab.pointer_down()

  // A press only lifts a thing once the mouse has moved.
  if each(true, false) { tab.hover(place(outer(8))) }
  later = json.encode(after(:next_night))
  tab.store(:local, "phoenix", later)
  tab.hover(place(outer(9)))
  expect tab.count(css(".held, .loose, .keepsake-card")) == 0
  tab.pointer_up()
  expect stored(tab) == later
}

test "a lump that's moved elsewhere while it's pressed here is never lifted, and nothing is said" {
  tab = open_nest_of(laden_night())
  tab.hover(place(outer(6)))
  tab.pointer_down()
  save_elsewhere(tab, after(:lumps_moved))
  tab.hover(jar)
  expect tab.count(css(".held, .holding, .loose, .keepsake-card")) == 0
  tab.pointer_up()
  expect tab.count(css(".notice, .toast")) == 0 and stored(tab) == json.encode(after(:lumps_moved))
}

test "a bird that differs only in the things that were never chosen has another night" {
  tab = hold_the_myrrh()
  var alike = short_life()
  alike.basket.reverse()
  save_elsewhere(tab, alike)
  expect tab.count(css(".alert, .held, .holding, .keepsake-card")) == 0
}

// What was being said or asked.

// All that the page puts up about the bird, and then leaves standing.
type Remark = refusal | night_question | fire_question | erase_question | notice | tooltip

const remarks = css("dialog:not([aria-label=Chronicle]), .notice, [role=tooltip]")

fn open_with(remark: Remark) -> BrowserTab {
  tab = match remark {
    :refusal => open_save(first_life(ten_visits[..1]))
    :night_question => open_save(first_life(ten_visits))
    :fire_question => open_nest_of(short_life())
    else => open_nest_of(laden_night())
  }

  match remark {
    :refusal | :night_question => tab.click("Let night fall")
    :fire_question => tab.click("Light the nest")
    :erase_question => ask_to_start_over(tab)
    :notice => {
      lay(tab, inner(4))
      tab.hover(css("h1"))
    }
    :tooltip => tab.hover(place(inner(12)))
  }

  wait(1s)
  expect tab.count(remarks) == 1
  tab
}

test "whatever a tab was saying or asking, once it catches up it says just what a new tab would" {
  set_time_limit(120s)
  remark = each(Remark.all)
  later = if each(true, false) { after(:keepsake_moved) } else { save_of([(:own_name, :top)]) }
  tab = open_with(remark)
  earlier = stored(tab)
  save_elsewhere(tab, later)
  fresh = open_afresh(is_nesting: remark is not :refusal | :night_question)
  if remark == :erase_question { fresh.click("Chronicle") }

  // A toast says that a question was withdrawn, and is drawn inside any dialog that's still open.
  said = css(".lifetime, main, dialog > :not(.toasts), [role=tooltip]")
  expect tab.texts(said) == fresh.texts(said)

  // Nor does it come back unasked, even for the bird that it was about.
  tab.store(:local, "phoenix", earlier)
  expect tab.count(remarks) == 0
}

test "the same bird, saved again in other words, withdraws nothing that was said or asked" {
  set_time_limit(120s)
  tab = open_with(each(Remark.all.filter(it => it != :tooltip)))
  tab.store(:local, "phoenix", " {stored(tab) else ""}")
  expect tab.count(remarks) == 1 and toast_words(tab) == []
}

test "the refusal closes once another tab has changed the bird, and stays closed" {
  set_time_limit(120s)
  later: List<Taught> = [
    (:cat, :myrrh), (:hop, :candle), (:peekaboo, :pine_cone), (:fetch, :lavender),
  ]
  var save = save_of([
    (:own_name, :bell), (:your_name, :shell), (:spark, :yarn), (:smoke_ring, :cinnamon),
    (:whistle, :orange), (:lullaby, :ribbon),
  ])

  // The first thing present is the myrrh, and then each from the end.
  save.basket = [:myrrh, :top, :spoon, :acorn, :button, :lavender, :pine_cone, :candle]
  tab = open_save(save)
  other = open_tab("/")
  for at, (lesson, keepsake) in later {
    if at < 2 {
      tab.click("Let night fall")
      expect tab.has_text(css("dialog"), "The nest would have {6 + at} keepsakes,")
    }

    expect other.texts(css(".thing strong"))[0].lower_ascii() == keepsake.title
    teach(other, lesson)
    expect tab.count(css("dialog")) == 0
  }

  ask_for_night(tab, "2 visits")
}

table Asked | title: Str           | yes: Str      | toast: Str {
  night     | "Let night fall?"    | "Let it fall" | "The phoenix was changed in another tab, so no visit was given up here."
  fire      | "Let this life end?" | "Light it"    | "The nest was changed in another tab, so it wasn't lit here."
  erase     | "Start over?"        | "Start over"  | "The phoenix was changed in another tab, so it hasn't been erased here."
}

fn open_asking(question: Asked) -> BrowserTab {
  tab = match question {
    :night => open_save(first_life(ten_visits))
    :fire => open_nest()
    :erase => open_game([])
  }

  match question {
    :night => ask_for_night(tab, "2 visits")
    :fire => tab.click("Light the nest")
    :erase => ask_to_start_over(tab)
  }

  expect tab.is_visible(question.title)
  tab
}

// The words of each toast, without the × that dismisses it.
fn toast_words(tab: BrowserTab) -> List<Text> {
  tab.texts(css(".toast")).map(it => it.replace(" ×", ""))
}

// Only the chronicle, which "Start over?" was asked from, is left open.
fn expect_withdrawn(tab: BrowserTab, question: Asked) {
  expect not tab.is_visible(question.title) and toast_words(tab) == [question.toast]
  expect tab.count(css("dialog")) == if question == :erase { 1 } else { 0 }
  expect tab.is_visible("Start over with a new egg") == (question == :erase)
}

test "a question is withdrawn with one toast as soon as another tab changes the bird" {
  set_time_limit(120s)
  (question, afterward) = each(
    (Asked.night, "Ember · Life 1 · Visit 12 of 12"),
    (Asked.fire, "Ember · Life 1 · The last night"),
    (Asked.erase, "Ember · Life 1 · Visit 2 of 12"),
  )

  tab = open_asking(question)
  other = if question == :fire { open_other_nest() } else { open_tab("/") }
  match question {
    :night => {
      expect other.has_text(thing(1), "Star anise")
      teach(other, :flap)
    }
    :fire => move(other, outer(12), outer(4))
    :erase => teach(other, :own_name)
  }

  expect_withdrawn(tab, question)
  wait(10s)
  expect [lifetime(tab), lifetime(other)] == [afterward, afterward]
}

test "during a fire, only the question that's open is withdrawn" {
  tab = open_nest()
  light(tab)
  ask_to_start_over(tab)
  teach(open_tab("/"), :flap)
  expect_withdrawn(tab, :erase)
  expect tab.count(css(".flames")) == 0
}

test "a yes that another tab has overtaken unheard changes nothing, and gets that same toast" {
  set_time_limit(120s)
  question = each(Asked.all)
  tab = open_asking(question)
  elsewhere = rename_unheard(tab)
  tab.click(question.yes)
  expect_withdrawn(tab, question)
  expect stored(tab) == elsewhere
}

test "a nest that looks too cool isn't lit, or asked about, if another tab has warmed it unheard" {
  tab = open_nest()
  move(tab, inner(8), outer(10))
  expect warmth(tab) == 29
  save_elsewhere(tab, first_life(first_nest), is_heard: false)
  tab.click("Light the nest")
  expect tab.count(css("dialog, .flames")) == 0 and warmth(tab) == 35
  expect toast_words(tab) == [Asked.fire.toast]
  expect stored(tab) == json.encode(first_life(first_nest))
}
