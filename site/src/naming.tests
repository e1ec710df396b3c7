// The names that the keeper writes in. rules/names.tests says which characters count as blank.
import json
import test_tabs { BrowserTab, css, open_tab, wait }
import ./games { first_life, first_nest }
import ./helpers {
  ask_for, choose, hatch, lifetime, move, open_game, open_nest, open_nest_of, open_save, stored,
  teach, thing,
}
import ./rules/hours { inner, outer }
import ./rules/keepsakes { Keepsake }
import ./rules/lessons { Lesson }
import ./rules/names { Names }
import ./rules/saves { Save, save_of }

with test_tabs

test "the bird takes the name that it's taught, but not one that was left half typed" {
  tab = open_tab("/")
  tab.type("Name it", "Sol")
  teach(tab, :hop)
  choose(tab, :own_name)
  expect tab.value("Name it") == "Ember"
  tab.type("Name it", " Saffron ")
  teach(tab, :own_name)
  expect lifetime(tab) == "Saffron · Life 1 · Visit 3 of 12"
}

test "it takes your name and the cat's as they were typed, and keeps its own" {
  tab = open_game([(:own_name, :bell)])
  for (lesson, label, name) in [
    (Lesson.your_name, "You are", " Bo "),
    (:cat, "The cat is", " Mog "),
  ] {
    choose(tab, lesson)
    tab.type(label, name)
    teach(tab, lesson)
    expect tab.texts(css(".speech")) == ["{name.trim()}!"]
  }

  expect lifetime(tab) == "Ember · Life 1 · Visit 4 of 12"
}

test "it says the names that it was taught" {
  tab = open_game([(:own_name, :bell), (:your_name, :shell), (:cat, :top)])
  ask_for(tab, :cat)
  for name in ["Ember!", "Ada!", "Biscuit!"] {
    expect tab.texts(css(".speech")) == [name]
    wait(1.6s)
  }
}

test "a chick whose name burned is nameless until it's taught one" {
  tab = open_nest()
  move(tab, inner(12), outer(3))
  expect tab.is_visible("Its own name, lost to the fire")
  hatch(tab)
  expect lifetime(tab) == "Nameless · Life 2 · Visit 1 of 12"
  expect tab.value("Name it") == "Ember"
}

test "each life keeps the name that it had, and a hatching leaves the keeper's names alone" {
  var save = first_life(first_nest)
  save.names = Names { bird: "Sol", keeper: "Ada", cat: "Mog" }
  tab = open_nest_of(save)

  // The bell holds its name, and burns out on the rim.
  move(tab, inner(12), outer(3))
  hatch(tab)
  expect tab.value("Name it") == "Sol"
  tab.type("Name it", "Ash")
  teach(tab, :own_name)
  choose(tab, :your_name)
  expect tab.value("You are") == "Ada"
  teach(tab, :your_name)
  choose(tab, :cat)
  expect tab.value("The cat is") == "Mog"
  tab.click("Chronicle")
  expect tab.texts(css(".entry h3")) == ["Life 1: Sol"]
  expect lifetime(tab) == "Ash · Life 2 · Visit 3 of 12"
}

test "the form asks for a name exactly when it has a field for one" {
  known = [(Lesson.own_name, Keepsake.bell), (:your_name, :shell), (:cat, :top)][..each(0..=3)]
  var save = save_of(known)
  save.names = Names { bird: "", keeper: "", cat: "" }
  tab = open_save(save)
  tab.click(thing(1))
  for lesson in [Lesson.own_name, :your_name, :cat, :moon, :hop] {
    choose(tab, lesson)
    expect (tab.texts(css(".obstacle")) == ["Write in a name."]) == (tab.count(css("input")) == 1)
  }
}

// Opens a visit on which a name can be taught, with a thing chosen, and gives the field's label.
fn begin_naming(lesson: Lesson) -> (BrowserTab, Text) {
  known = [(Lesson.own_name, Keepsake.bell), (:your_name, :shell)][..lesson.beginning().size]
  tab = open_game(known)
  choose(tab, lesson)
  tab.click(thing(1))
  (tab, ["Name it", "You are", "The cat is"][known.size])
}

test "a name that can't be seen counts as blank, and spends no visit" {
  (tab, field) = begin_naming(each(Lesson.own_name, :your_name, :cat))
  saved = stored(tab)
  for name in ["\u{200B}", "\u{2800}", "\u{7}", "\u{2800} \u{200D}\u{2800}"] {
    tab.type(field, name)
    expect tab.value(field) == name and tab.texts(css(".obstacle")) == ["Write in a name."]
    tab.press_in(field, "enter")
    expect stored(tab) == saved
  }
}

test "a name in any script is saved as it was typed" {
  set_time_limit(120s)
  (at, name) = (each(0..3), each("Zoë", "李", "🔥", "\u{2813}"))
  (tab, field) = begin_naming([Lesson.own_name, :your_name, :cat][at])
  tab.type(field, name)
  tab.press_in(field, "enter")
  save = json.decode<Save>(stored(tab) else "")
  expect save.visits == at + 1 and [save.names.bird, save.names.keeper, save.names.cat][at] == name
}

test "a name that's blank in a save doesn't stop its lesson from being practiced" {
  var save = save_of([(:own_name, :bell)])
  save.names.bird = ""
  tab = open_save(save)
  choose(tab, :own_name)
  tab.click(thing(1))
  expect tab.texts(css(".obstacle")) == ["This takes one visit."]
}

test "a game that was saved with a name that's now refused still opens, and can be played" {
  var save = save_of([(:own_name, :bell)])
  save.names.bird = "\u{2800}"
  tab = open_save(save)
  expect tab.count(css(".alert")) == 0 and tab.has_text(css(".lifetime"), "Life 1 · Visit 2 of 12")
  teach(tab, :hop)
  expect tab.has_text(css(".lifetime"), "Life 1 · Visit 3 of 12")
}
