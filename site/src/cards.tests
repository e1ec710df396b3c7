// A keeper chooses a thing by the numbers on its card, so they have to be there to read.
import test_tabs { BrowserTab, css }
import ./helpers { is_inside, open_save }
import ./rules/keepsakes { Keepsake }
import ./rules/saves { Save }

with test_tabs

fn open_with(present: [Keepsake], is_touched: Bool = false) -> BrowserTab {
  things = present + Keepsake.all.filter(it => not present.has(it))
  open_save(Save { basket: things[..14] }, is_touched: is_touched)
}

fn expect_whole_cards(tab: BrowserTab) {
  cards = tab.bounding_boxes(css(".thing"))
  words = css(".thing :is(strong, .catches, .gives)")
  boxes = tab.bounding_boxes(words)
  expect cards.size == 3 and boxes.size == 9
  for at, box in boxes { expect is_inside(box, cards[at / 3]) }
  expect not cards[0].overlaps(cards[1]) and not cards[1].overlaps(cards[2])
  expect not tab.overflows_horizontally(words)
  expect not tab.overflows_horizontally(css("html, .thing"))
}

test "a thing's name and numbers are whole, and inside its own card" {
  set_time_limit(120s)
  (first, second, words) = each(
    (
      Keepsake.myrrh,
      Keepsake.star_anise,
      "Myrrh Catches at 3 Gives 4 heat, Star anise Catches at 2 Gives 3 heat",
    ),
    (
      Keepsake.top,
      Keepsake.spoon,
      "Spinning top Catches at 4 Gives 3 heat, Wooden spoon Catches at 4 Gives 3 heat",
    ),
  )

  tab = open_with([:cinnamon, first, second])
  for (width, height) in [(962, 601), (1024, 680), (578, 800), (320, 700)] {
    tab.resize(width, height)
    expect tab.texts(css(".thing")).join(", ")
      == "Cinnamon stick Catches at 2 Gives 3 heat, {words}"
    expect_whole_cards(tab)
  }
}

test "the cards are whole at widths from 320 up, in a short window or a tall one" {
  set_time_limit(120s)
  height = each(601, 1000)

  // These have the longest word and the longest names.
  tab = open_with([:cinnamon, :spoon, :top])
  for width in 320..=1400 by 16 {
    tab.resize(width, height)
    expect_whole_cards(tab)
  }
}

test "every thing's card is whole where a layout is at its tightest, by mouse or by touch" {
  set_time_limit(120s)
  first = each(0..6) * 3
  tab = open_with(Keepsake.all[first..first + 3], is_touched: each(false, true))
  for width in [320, 576, 577, 640, 960, 961, 1056] {
    tab.resize(width, 601)
    expect_whole_cards(tab)
  }
}
