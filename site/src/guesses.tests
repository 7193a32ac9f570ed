// Where a mark rests on a guess, the page and the sheet say so.
import test_tabs { BrowserTab, css, open_tab }
import ./driver { corner_of, drag, sheet_lines, signs, tags, wall_in_the_whisk }
import ./rules/sentences

with test_tabs

fn warned_rows(tab: BrowserTab) -> List<Text> { tab.texts(css(".product:has(.warning)")) }

fn sheet_lines_with(tab: BrowserTab, words: Str) -> List<Text> {
  sheet_lines(tab).filter(line => line.contains(words))
}

const over_the_mixer = "Route blocked: it passes over Cake mixer between Egg whisk and Cake oven."

test "a route through a mixer is called blocked, during the drag and after a new baseline" {
  set_time_limit(120s)
  tab = open_tab("/")
  wall_in_the_whisk(tab)
  expect warned_rows(tab) == ["Meringue Route blocked"]
  tab.pointer_up()
  expect signs(tab, "Meringue") == "E! .? D! . E R ."
  expect not tab.screen().contains("another way") and sheet_lines_with(tab, "another way") == []
  for _ in 0..2 {
    tab.click("Meringue Route blocked")
    expect tab.texts(css(".inspector .warning")) == [over_the_mixer]
    expect warned_rows(tab) == ["Meringue Route blocked"]
    expect sheet_lines_with(tab, "blocked") == [over_the_mixer]
    if tab.is_visible("Make this the baseline") { tab.click("Make this the baseline") }
    tab.reload()
  }
}

test "a route isn't blocked by a station that only touches its stop" {
  set_time_limit(120s)
  tab = open_tab("/")
  wall_in_the_whisk(tab)
  tab.pointer_up()
  drag(tab, "A13", "A12")
  expect corner_of(tab, "Cake bench") == "A12" and signs(tab, "Meringue") == "E! D D! . E R ."
  expect warned_rows(tab) == [] and sheet_lines_with(tab, "blocked") == []
}

test "a route that's being drawn through a mixer is called blocked before it's finished" {
  set_time_limit(120s)
  tab = open_tab("/")
  wall_in_the_whisk(tab)
  tab.pointer_up()
  for target in ["Croissant", "Draw a new route", "Egg whisk", "Cake oven"] { tab.click(target) }
  expect tab.texts(css(".inspector .blocked")) == [over_the_mixer]
  tab.click("Back a step")
  expect tab.count(css(".inspector .blocked")) == 0
}

test "a mark that clears because its route found a new way says so, until that's undone" {
  set_time_limit(120s)
  tab = open_tab("/")
  drag(tab, "I14", "N5")
  note = "It now goes another way between Pastry bench and Deck oven. Check that it really does."
  expect tab.texts(css(".affected li"))
    == ["Croissant Almond contact is no longer traced, and the label says nothing. {note}"]
  expect signs(tab, "Croissant") == "R . . . R R ."
  expect tags(tab, "Croissant, almond") == ["changed"]
  expect tab.screen().split_text("another way").list().size == 2
  expect sheet_lines_with(tab, "another way") == [note]
  expect warned_rows(tab) == [] and sheet_lines_with(tab, "blocked") == []
  tab.click("Undo")
  expect not tab.screen().contains("another way") and sheet_lines_with(tab, "another way") == []
  expect tags(tab, "Croissant, almond") == []
}

test "a mark that clears on the same squares as before gets no note" {
  set_time_limit(120s)
  tab = open_tab("/")
  drag(tab, "K9", "K12")
  expect tab.texts(css(".affected li"))
    == ["Croissant Almond contact is no longer traced, and the label says nothing."]
  expect tags(tab, "Croissant, almond") == ["changed"]
    and sheet_lines_with(tab, "another way") == []
}

test "a product that's on both lists has its note only among the changes" {
  set_time_limit(120s)
  tab = open_tab("/")
  for target in ["Croissant, egg", "Nothing"] { tab.click(target) }
  drag(tab, "I14", "N5")
  expect tab.texts(css(".standing li"))[0]
    == "Croissant Egg is in the recipe, and the label says nothing."
  expect tab.has_text(css(".affected"), "another way")
}

// The stations with dust left out, which the panel and the sheet have to agree on.
fn left_out(tab: BrowserTab) -> List<Text> {
  named = tab.texts(css("[aria-label='Your assumptions'] .dust-left-out button"))
  expect sheet_lines_with(tab, "left out") == ["Dust left out: {sentences.listed(named)}."]
  named
}

test "her assumptions name the stations whose dust is left out, until she gives them dust" {
  set_time_limit(120s)
  tab = open_tab("/")
  others: List<Text> = [
    "Flour sieve (ground almonds)",
    "Pastry bench (ground almonds)",
    "Almond grinder (wheat flour)",
  ]
  bench = "Cake bench (wheat flour, ground almonds and ground hazelnuts)"
  expect left_out(tab) == others + [bench]
  tab.click("Open {bench}")
  expect tab.value("Station name") == "Cake bench"
  for target in ["Wheat flour", "Close the station"] { tab.click(target) }
  expect left_out(tab) == others + ["Cake bench (ground almonds and ground hazelnuts)"]
  for target in ["Cake bench", "Ground almonds", "Ground hazelnuts", "Close the station"] {
    tab.click(target)
  }

  expect left_out(tab) == others
}

test "when no dust is left out, nothing is said about it" {
  set_time_limit(120s)
  tab = open_tab("/")
  expect tab.texts(css("dt")).last() == "Dust left out"
  for target in ["Frangipane tart", "Remove", "Hazelnut torte", "Remove"] { tab.click(target) }
  expect tab.texts(css("dt")) == [
    "Dust from Wheat flour",
    "Dust from Spelt flour",
    "Dust from Ground almonds",
    "Dust from Ground hazelnuts",
    "Cleaned",
  ]
  expect tab.texts(css("[aria-label='Your assumptions'] :is(p, small)"))
    == ["Select a station to change them, or a product to change its route.", sentences.method]
  expect sheet_lines(tab).last() == "- Cake rack, at U14."
    and sheet_lines_with(tab, "left out") == []
}
