import test_tabs { css, open_tab }
import ../driver { add_ingredient, affected, missing, open_ingredient, tags }

with test_tabs

test "a station that's put back doesn't raise a new powder in place of one that has gone" {
  set_time_limit(120s)
  tab = open_tab("/")
  baked: List<Text> = ["Sourdough loaf", "Sesame bagel", "Croissant"]
  add_ingredient(tab, "Rye flour", contains: ["Rye"])
  for target in ["It's a powder", "Deck oven", "Rye flour"] { tab.click(target) }
  expect affected(tab) == baked and missing(tab) == 6

  for target in ["Make this the baseline", "Rye flour"] { tab.click(target) }
  open_ingredient(tab, "Rye flour")
  for target in ["Remove", "Dismiss"] { tab.click(target) }
  add_ingredient(tab, "Lupin flour", contains: ["Lupin"])
  for target in ["It's a powder", "Deck oven", "Remove", "Dismiss", "Put the floor back"] {
    tab.click(target)
  }

  tab.click("Deck oven")
  expect tab.is_visible("Lupin flour") and tab.count(css(".powder[aria-pressed=true]")) == 0
  expect tab.count(css("[aria-label$=', lupin'] .mark-untraced")) == 6
  expect baked.flat_map(product => tags(tab, "{product}, rye")) == ["changed", "changed", "changed"]
  expect affected(tab) == baked and missing(tab) == 3
}
