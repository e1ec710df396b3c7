import test_tabs { css, wait }
import ./helpers {
  ask_for, burn_too_cool, caption, hatch, move, open_game, open_wishes, open_wishful_nest, place,
  teach, warmth, wish_states,
}
import ./rules/hours { inner, outer }
import ./rules/keepsakes { Keepsake }

with test_tabs

const first_wishes: List<Text> = ["Your name", "Smoke ring", "Lullaby"]

test "the roof shows each guest's first wish, and how much of it the bird knows" {
  tab = open_game([(:spark, :bell)])
  expect tab.texts(css(".wish .who")) == ["The magpie's wish", "The moth's wish", "The owl's wish"]
  expect open_wishes(tab) == first_wishes
  expect wish_states(tab) == ["Knows 0 of 2 steps", "Knows 1 of 2 steps", "Knows 0 of 2 steps"]
}

test "the nest foretells each wish, and the hatching grants just the one that it promised" {
  tab = open_wishful_nest()
  expect warmth(tab) == 35
  expect wish_states(tab) == ["Would be granted", "Would miss “Smoke ring”", "Would miss “Whistle”"]
  expect tab.texts(css(".promised strong")) == ["Your name"]
  hatch(tab)
  expect open_wishes(tab) == ["Fetch", "Smoke ring", "Lullaby"]
}

test "a cool nest promises nothing and grants nothing, though it would spare every step" {
  tab = open_wishful_nest()
  move(tab, inner(8), outer(9))
  expect warmth(tab) == 29
  expect tab.is_visible("Whistle, kept") and tab.is_visible("Lullaby, kept")
  expect wish_states(tab) == List.filled(3, "No hatching, so no promise")
  expect tab.count(css(".promised")) == 0
  burn_too_cool(tab)
  expect open_wishes(tab) == first_wishes
}

test "the wishes follow a drag before it's dropped" {
  tab = open_wishful_nest()
  tab.hover(place(inner(10)))
  tab.pointer_down()
  tab.hover(place(outer(3)))
  expect wish_states(tab)[0] == "Would miss “Your name”"
}

test "teaching a wish's missing step after the hatching doesn't grant it" {
  tab = open_wishful_nest()
  hatch(tab)
  teach(tab, :whistle)
  ask_for(tab, :lullaby)
  wait(10s)
  expect caption(tab) == "Ember knows every step of “Lullaby”, and preens."
  expect open_wishes(tab) == ["Fetch", "Smoke ring", "Lullaby"]
  expect wish_states(tab)[2] == "Waits for a hatching"
}

test "on the roof, a chosen wish marks its steps and their keepsakes until it's chosen again" {
  tab = open_game([(:hop, :bell)], past: [[(:whistle, :myrrh), (:spark, :cinnamon)]])
  tab.click(css("#wish-owl"))
  expect tab.texts(css(".lesson.wished")) == ["Whistle", "Lullaby"]
  expect tab.is_visible("Lullaby, ready to learn, a step of the wish")
  expect tab.texts(css(".thing.wished strong")) == ["Myrrh"]
  expect tab.attribute(css(".hanging:has(.wished)"), "data-keepsake") == "myrrh"
  teach(tab, :lullaby)
  expect tab.count(css(".hanging .wished")) == 2
  tab.click(css("#wish-owl"))
  expect tab.count(css(".wished")) == 0
}

test "in the nest, a chosen wish marks its keepsakes, whether or not they'd burn" {
  tab = open_wishful_nest()
  tab.click(css("#wish-moth"))
  expect tab.texts(css(".lesson.wished")) == ["Spark", "Smoke ring"]
  expect Keepsake.all.filter(it => tab.count(css("#{it.name}.wished")) == 1) == [:cinnamon, :yarn]
}
