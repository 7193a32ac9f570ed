// Where a mark rests on a guess, the page and the sheet say so.
import test_tabs { BrowserTab, css, open_tab }
import ./driver { corner_of, drag, sheet_lines, signs, wall_in_the_whisk }

with test_tabs

fn warned_rows(tab: BrowserTab) -> List<Text> { tab.texts(css(".product:has(.warning)")) }

fn sheet_lines_with(tab: BrowserTab, words: Str) -> List<Text> {
  sheet_lines(tab).filter(line => line.contains(words))
}

const over_the_mixer = "Route blocked: it passes over Cake mixer between Egg whisk and Cake oven."

test "a route through a mixer is called blocked, during the drag and after a new baseline" {
  set_time_limit(120s)
  tab = open_tab("/")
  wall_in_the_whisk(tab)
  expect warned_rows(tab) == ["Meringue Route blocked"]
  tab.pointer_up()
  expect signs(tab, "Meringue") == "E! .? D! . E R ."
  expect not tab.screen().contains("another way") and sheet_lines_with(tab, "another way") == []
  for _ in 0..2 {
    tab.click("Meringue Route blocked")
    expect tab.texts(css(".inspector .warning")) == [over_the_mixer]
    expect warned_rows(tab) == ["Meringue Route blocked"]
    expect sheet_lines_with(tab, "blocked") == [over_the_mixer]
    if tab.is_visible("Make this the baseline") { tab.click("Make this the baseline") }
    tab.reload()
  }
}

test "a route isn't blocked by a station that only touches its stop" {
  tab = open_tab("/")
  wall_in_the_whisk(tab)
  tab.pointer_up()
  drag(tab, "A13", "A12")
  expect corner_of(tab, "Cake bench") == "A12" and signs(tab, "Meringue") == "E! D D! . E R ."
  expect warned_rows(tab) == [] and sheet_lines_with(tab, "blocked") == []
}

test "a route that's being drawn through a mixer is called blocked before it's finished" {
  tab = open_tab("/")
  wall_in_the_whisk(tab)
  tab.pointer_up()
  for target in ["Croissant", "Draw a new route", "Egg whisk", "Cake oven"] { tab.click(target) }
  expect tab.texts(css(".inspector .blocked")) == [over_the_mixer]
  tab.click("Back a step")
  expect tab.count(css(".inspector .blocked")) == 0
}
