import json
import test_tabs { BrowserTab, css, open_tab }
import ./helpers { choose, lifetime, open_game, open_save, stored, teach, thing }
import ./rules/saves { Save, save_of }

with test_tabs

test "a visit ties a lesson to the thing that's chosen, and is still there after a reload" {
  tab = open_game([])
  expect tab.texts(css(".thing strong")) == ["Cinnamon stick", "Myrrh", "Star anise"]
  expect tab.texts(css(".thing .catches")) == ["Catches at 2", "Catches at 3", "Catches at 2"]
  expect tab.texts(css(".thing .gives")) == ["Gives 3 heat", "Gives 4 heat", "Gives 3 heat"]
  choose(tab, :hop)
  tab.click(thing(2))
  tab.click("Teach it")
  tab.reload()
  choose(tab, :hop)
  expect tab.texts(css(".progress")) == ["It's tied to the myrrh."]
  expect lifetime(tab) == "Nameless · Life 1 · Visit 2 of 12"
  expect tab.texts(css(".thing strong")) == ["Cinnamon stick", "Wooden spoon", "Star anise"]
  expect tab.attribute(css(".hanging"), "data-keepsake") == "myrrh"
}

test "the form says what it's waiting for" {
  tab = open_game([(:own_name, :bell)])
  expect tab.is_disabled("Teach it") and tab.is_visible("Choose a lesson on the map.")
  choose(tab, :glide)
  expect tab.is_disabled("Teach it") and tab.is_visible("“Glide” needs its earlier steps first.")
  expect tab.texts(css(".progress")) == ["It has to learn “Hop” first."]
  choose(tab, :your_name)
  expect tab.texts(css(".progress")) == ["It's ready to learn."]
  tab.type("You are", "  ")
  expect tab.is_disabled("Teach it") and tab.is_visible("Write in a name.")
  tab.type("You are", "Ada")
  expect tab.is_disabled("Teach it") and tab.is_visible("Choose one of the three things.")
  tab.click(thing(1))
  expect not tab.is_disabled("Teach it")
}

test "the bird takes the name that it's taught, but not one that was left half typed" {
  tab = open_tab("/")
  tab.type("Name it", "Sol")
  teach(tab, :hop)
  choose(tab, :own_name)
  expect tab.value("Name it") == "Ember"
  tab.type("Name it", " Saffron ")
  teach(tab, :own_name)
  expect lifetime(tab) == "Saffron · Life 1 · Visit 3 of 12"
}

test "it takes your name and the cat's as they were typed, and keeps its own" {
  tab = open_game([(:own_name, :bell)])
  for (lesson, label, name) in [
    (Lesson.your_name, "You are", " Bo "),
    (:cat, "The cat is", " Mog "),
  ] {
    choose(tab, lesson)
    tab.type(label, name)
    teach(tab, lesson)
    expect tab.texts(css(".speech")) == ["{name.trim()}!"]
  }

  expect lifetime(tab) == "Ember · Life 1 · Visit 4 of 12"
}

test "practice ties a memory to a second thing" {
  tab = open_game([(:hop, :bell)])
  choose(tab, :hop)
  tab.click(thing(1))
  tab.click("Practice it")
  choose(tab, :hop)
  expect tab.texts(css(".progress")) == ["It's tied to the cinnamon stick and the brass bell."]
}

test "a double click spends one visit" {
  tab = open_tab("/")
  tab.click(thing(1))
  tab.double_click("Teach it")
  expect lifetime(tab) == "Ember · Life 1 · Visit 2 of 12"
}

test "an heirloom shows what it holds, and how its fires have worn it" {
  tab = open_game([], past: [[(:glide, :myrrh)]])
  expect tab.texts(css(".thing small")) == ["Holds “Glide”"]
  expect tab.texts(css(".thing .catches")) == ["Catches at 2", "Catches at 2", "Catches at 2"]
}

test "two tabs raise the same bird" {
  first = open_game([])
  second = open_tab("/")
  second.click(thing(1))
  teach(first, :hop)
  expect second.is_disabled("Teach it")
  teach(second, :flap)
  expect first.texts(css(".lesson.whole")) == ["Hop", "Flap"]
}

test "the keeper is warned before tying a memory to the heirloom that already holds it" {
  tab = open_game([], past: [[(:hop, :cinnamon)]])
  choose(tab, :hop)
  tab.click(thing(2))
  expect tab.texts(css(".obstacle")) == ["This takes one visit."]
  tab.click(thing(1))
  expect tab.has_text(css(".obstacle"), "The cinnamon stick holds this already")
}

test "a name that's blank in a save doesn't stop its lesson from being practiced" {
  var save = save_of([(:own_name, :bell)])
  save.names.bird = ""
  tab = open_save(save)
  choose(tab, :own_name)
  tab.click(thing(1))
  expect tab.texts(css(".obstacle")) == ["This takes one visit."]
}

test "a name that can't be seen counts as blank" {
  tab = open_game([])
  tab.click(thing(1))
  tab.type("Name it", "\u{200B}")
  expect tab.texts(css(".obstacle")) == ["Write in a name."]
}

test "the form asks for a name exactly when it has a field for one" {
  known = [(Lesson.own_name, Keepsake.bell), (:your_name, :shell), (:cat, :top)][..each(0..=3)]
  var save = save_of(known)
  save.names = Names { bird: "", keeper: "", cat: "" }
  tab = open_save(save)
  tab.click(thing(1))
  for lesson in [Lesson.own_name, :your_name, :cat, :moon, :hop] {
    choose(tab, lesson)
    expect (tab.texts(css(".obstacle")) == ["Write in a name."]) == (tab.count(css("input")) == 1)
  }
}

// Opens a visit on which a name can be taught, with a thing chosen, and gives the field's label.
fn begin_naming(lesson: Lesson) -> (BrowserTab, Text) {
  known = [(Lesson.own_name, Keepsake.bell), (:your_name, :shell)][..lesson.beginning().size]
  tab = open_game(known)
  choose(tab, lesson)
  tab.click(thing(1))
  (tab, ["Name it", "You are", "The cat is"][known.size])
}

test "a name of blank Braille cells or control characters spends no visit" {
  (tab, field) = begin_naming(each(Lesson.own_name, :your_name, :cat))
  saved = stored(tab)
  for name in ["\u{2800}", "\u{7}", "\u{2800} \u{200D}\u{2800}"] {
    tab.type(field, name)
    expect tab.value(field) == name and tab.texts(css(".obstacle")) == ["Write in a name."]
    tab.press_in(field, "enter")
    expect stored(tab) == saved
  }
}

test "a name in any script is saved as it was typed" {
  set_time_limit(120s)
  (at, name) = (each(0..3), each("Zoë", "李", "🔥", "\u{2813}"))
  (tab, field) = begin_naming([Lesson.own_name, :your_name, :cat][at])
  tab.type(field, name)
  tab.press_in(field, "enter")
  save = json.decode<Save>(stored(tab) else "")
  expect save.visits == at + 1 and [save.names.bird, save.names.keeper, save.names.cat][at] == name
}

test "a game that was saved with a name that's now refused still opens, and can be played" {
  var save = save_of([(:own_name, :bell)])
  save.names.bird = "\u{2800}"
  tab = open_save(save)
  expect tab.count(css(".alert")) == 0 and tab.has_text(css(".lifetime"), "Life 1 · Visit 2 of 12")
  teach(tab, :hop)
  expect tab.has_text(css(".lifetime"), "Life 1 · Visit 3 of 12")
}
