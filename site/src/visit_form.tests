import test_tabs { css, open_tab }
import ./helpers { choose, lifetime, open_game, thing }

with test_tabs

test "a visit ties a lesson to the thing that's chosen, and is still there after a reload" {
  tab = open_game([])
  expect tab.texts(css(".thing strong")) == ["Cinnamon stick", "Myrrh", "Star anise"]
  expect tab.texts(css(".thing .catches")) == ["Catches at 2", "Catches at 3", "Catches at 2"]
  expect tab.texts(css(".thing .gives")) == ["Gives 3 heat", "Gives 4 heat", "Gives 3 heat"]
  choose(tab, :hop)
  tab.click(thing(2))
  tab.click("Teach it")
  tab.reload()
  choose(tab, :hop)
  expect tab.texts(css(".progress")) == ["It's tied to the myrrh."]
  expect lifetime(tab) == "Nameless · Life 1 · Visit 2 of 12"
  expect tab.texts(css(".thing strong")) == ["Cinnamon stick", "Wooden spoon", "Star anise"]
  expect tab.attribute(css(".hanging"), "data-keepsake") == "myrrh"
}

test "the form says what it's waiting for" {
  tab = open_game([(:own_name, :bell)])
  expect tab.is_disabled("Teach it") and tab.is_visible("Choose a lesson on the map.")
  choose(tab, :glide)
  expect tab.is_disabled("Teach it") and tab.is_visible("“Glide” needs its earlier steps first.")
  expect tab.texts(css(".progress")) == ["It has to learn “Hop” first."]
  choose(tab, :your_name)
  expect tab.texts(css(".progress")) == ["It's ready to learn."]
  tab.type("You are", "  ")
  expect tab.is_disabled("Teach it") and tab.is_visible("Write in a name.")
  tab.type("You are", "Ada")
  expect tab.is_disabled("Teach it") and tab.is_visible("Choose one of the three things.")
  tab.click(thing(1))
  expect not tab.is_disabled("Teach it")
}

test "practice ties a memory to a second thing" {
  tab = open_game([(:hop, :bell)])
  choose(tab, :hop)
  tab.click(thing(1))
  tab.click("Practice it")
  choose(tab, :hop)
  expect tab.texts(css(".progress")) == ["It's tied to the cinnamon stick and the brass bell."]
}

test "a double click spends one visit" {
  tab = open_tab("/")
  tab.click(thing(1))
  tab.double_click("Teach it")
  expect lifetime(tab) == "Ember · Life 1 · Visit 2 of 12"
}

test "an heirloom shows what it holds, and how its fires have worn it" {
  tab = open_game([], past: [[(:glide, :myrrh)]])
  expect tab.texts(css(".thing small")) == ["Holds “Glide”"]
  expect tab.texts(css(".thing .catches")) == ["Catches at 2", "Catches at 2", "Catches at 2"]
}

test "the keeper is warned before tying a memory to the heirloom that already holds it" {
  tab = open_game([], past: [[(:hop, :cinnamon)]])
  choose(tab, :hop)
  tab.click(thing(2))
  expect tab.texts(css(".obstacle")) == ["This takes one visit."]
  tab.click(thing(1))
  expect tab.has_text(css(".obstacle"), "The cinnamon stick holds this already")
}
