import test_tabs { css, open_tab }

with test_tabs

test "a first visitor finds a chick" {
  tab = open_tab("/")
  expect tab.attribute(css(".scene"), "aria-label") == "A phoenix chick on a rooftop"
}
