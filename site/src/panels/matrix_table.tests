import json
import test_tabs { css, open_tab }
import ../driver { click_squares, signs }
import ../rules/example { fennel_street }
import ../rules/fixtures { at }
import ../rules/products { Step }
import ../rules/stations { StationId }

with test_tabs

test "the matrix matches the example bakery, as worked out by hand" {
  tab = open_tab("/")
  expect tab.texts(css("thead tr")) == ["Product Wheat Almond Hazelnut Sesame Milk Egg Soy"]
  expect signs(tab, "Sourdough loaf") == "R . . E . . ."
  expect signs(tab, "Sesame bagel") == "R . . R . . ."
  expect signs(tab, "Croissant") == "R D! . . R R ."
  expect signs(tab, "Frangipane tart") == "R R E . R R E!"
  expect signs(tab, "Hazelnut torte") == "E ED R . R R R"
  expect signs(tab, "Meringue") == "E! D . . E R ."
}

test "a route that has lost its stations is pointed out, though its bends are left" {
  tab = open_tab("/")
  for target in ["Meringue", "Draw a new route"] { tab.click(target) }
  click_squares(tab, ["B11", "A16", "B16", "Q15"])
  for target in ["Finish route", "Egg whisk", "Remove", "Cake oven", "Remove"] { tab.click(target) }
  expect tab.texts(css(".product")).last() == "Meringue Route incomplete"
}

test "the matrix and the sheet warn of just the routes with under two stops, whatever their bends" {
  set_time_limit(120s)
  tab = open_tab("/")
  for stops in 0..=3 {
    for bends in 0..=2 {
      route = List.filled_by(stops, i => Step.stop(StationId(i)))
        + List.filled_by(bends, i => Step.bend(at(i, 15)))
      bakery = json.encode(fennel_street().after(:set_route(ProductId(0), route)))
      tab.store(:unsent, "bakery", `{"bakery":` + bakery + `,"baseline":` + bakery + "}")
      is_partial = stops < 2 and not route.is_empty()
      warning = if route.is_empty() {
        "No route"
      } else if is_partial {
        "Route incomplete"
      } else {
        ""
      }

      expect (stops, bends, tab.texts(css(".product .warning")).join("")) == (stops, bends, warning)

      tab.click("Review sheet")
      sheet = tab.downloads().last()?.text() else ""
      expect sheet.contains("Route: none, so no contact can be traced") == route.is_empty()
      expect sheet.contains("(incomplete, with fewer than two stops)") == is_partial
    }
  }
}
