// The page never declares a product safe. ../verdict_words.tests only finds the words that it
// knows, so these read back, word for word, the places where good news would go.
import test_tabs { BrowserTab, css, open_tab }
import ./driver { click_squares, download_sheet, drag, load, signs }
import ./rules/bakery { Bakery }
import ./rules/example { fennel_street, meringue, spiral_mixer }
import ./rules/ingredients { ids }
import ./rules/matrix { Mark }

with test_tabs

fn panel(tab: BrowserTab, label: Str) -> Text {
  tab.texts(css("article[aria-label='{label}']")).join("")
}

const caveat = "Contact follows from your assumptions. An empty cell doesn't rule an allergen out."
const no_column = "An allergen with no column isn't ruled out."

test "nothing is concluded on the first screen, or once every label has caught up" {
  tab = open_tab("/")
  invitation = "Nothing yet. Try dragging a dusty station, such as the almond grinder."
  expect tab.texts(css(".review p")) == [invitation] and tab.is_visible(caveat)
  for gap in ["Croissant, almond", "Frangipane tart, soy", "Meringue, wheat"] {
    tab.click(gap)
    tab.click("May contain")
  }

  expect tab.texts(css(".review p")) == ["The plan has changed, but no mark has come or gone."]
  tab.click("Make this the baseline")
  expect panel(tab, "Labels that need another look")
    == "Labels that need another look Changed since the baseline {invitation}"
  expect tab.texts(css(".totals > *")) == ["0 labels affected", "0 marks missing from labels"]
  expect tab.is_visible(caveat) and tab.is_visible(no_column)
  tab.resize(360, 740)
  expect tab.is_visible(caveat) and tab.is_visible(no_column)
}

test "a cell whose mark has gone only says that no contact is traced" {
  tab = open_tab("/")
  drag(tab, "K9", "K12")
  cell = "Croissant, almond"
  summary = "no contact traced, and the label says nothing"
  expect tab.attribute(cell, "aria-description") == summary
  expect tab.attribute(cell, "data-tip") == "Almond: {summary}"
  expect tab.texts(css("[aria-label='{cell}'] .sign")) == ["·"]
  expect tab.texts(css(".legend li:has(.mark-untraced)"))
    == ["· On label, not traced", "· No contact traced"]
}

// The example, with this mark for sesame in the meringue. The bagel is made in the spiral mixer.
fn with_sesame(mark: Mark) -> Bakery {
  match mark {
    :in_recipe => fennel_street().after(:set_recipe(meringue, ids([:tahini])))
    :possible => fennel_street().after(:set_route(meringue, [:stop(spiral_mixer)]))
    :untraced => fennel_street()
  }
}

table words_in_cell(was: Mark, now: Mark) -> Str {
  :untraced  | :untraced  => "·"
  _          | :untraced  => "· changed"
  :in_recipe | :in_recipe => ""
  :possible  | :possible  => ""
  _          | _          => "new"
}

test "whatever a mark was and has become, its cell only says that it's new or has changed" {
  set_time_limit(120s)
  tab = open_tab("/")
  for was in Mark.all {
    for now in Mark.all {
      load(tab, with_sesame(now), with_sesame(was))
      expect tab.count(css("[aria-label='Meringue, sesame'] .mark-{now.name}")) == 1
      words = tab.texts(css("[aria-label='Meringue, sesame']")).join("").lower_ascii()
      expect (was, now, words) == (was, now, words_in_cell(was, now))
    }
  }
}

test "a route that meets nothing, and a product with no marks, get no comment" {
  tab = open_tab("/")
  for target in ["Add", "New product", "Draw a new route"] { tab.click(target) }
  click_squares(tab, ["Q14", "W10"])
  expect tab.texts(css("[aria-label='New route'] > p:not(.muted)")) == ["Cake oven → Packing table"]
  tab.click("Finish route")
  expect signs(tab, "Product 1") == ". . . . . . ."
  expect tab.texts(css("tbody tr")).last() == "Product 1 · · · · · · ·"
  expect tab.texts(css(".wording")) == ["It says nothing about allergens."]

  expect download_sheet(tab).contains(
    "\nProduct 1\nLabel: It says nothing about allergens.\nRoute: Cake oven → Packing table\n\nINGREDIENTS"
  )
}

test "when a route is no longer blocked, its warning goes and nothing takes its place" {
  set_time_limit(120s)
  tab = open_tab("/")
  driver.wall_in_the_whisk(tab)
  tab.pointer_up()
  expect tab.texts(css(".product")).last() == "Meringue Route blocked"
  drag(tab, "A13", "A12")
  expect tab.texts(css(".product")).last() == "Meringue"
  tab.click("Meringue")
  expect tab.texts(css(".inspector :is(p, small)")) == [
    "Drag its line on the plan to bend it, or onto a station to stop there.",
    "Contains egg. May contain almond and milk. Select a cell of the matrix to reword it.",
    "Select a cell of the matrix to reword it.",
  ]
}
