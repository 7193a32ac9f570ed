import test_tabs { css, open_tab }
import ../driver { click_squares, signs }

with test_tabs

test "the matrix matches the example bakery, as worked out by hand" {
  tab = open_tab("/")
  expect tab.texts(css("thead tr")) == ["Product Wheat Almond Hazelnut Sesame Milk Egg Soy"]
  expect signs(tab, "Sourdough loaf") == "R . . E . . ."
  expect signs(tab, "Sesame bagel") == "R . . R . . ."
  expect signs(tab, "Croissant") == "R D! . . R R ."
  expect signs(tab, "Frangipane tart") == "R R E . R R E!"
  expect signs(tab, "Hazelnut torte") == "E ED R . R R R"
  expect signs(tab, "Meringue") == "E! D . . E R ."
}

test "a route that has lost its stations is pointed out, though its bends are left" {
  tab = open_tab("/")
  for target in ["Meringue", "Draw a new route"] { tab.click(target) }
  click_squares(tab, ["B11", "A16", "B16", "Q15"])
  for target in ["Finish route", "Egg whisk", "Remove", "Cake oven", "Remove"] { tab.click(target) }
  expect tab.texts(css(".product")).last() == "Meringue Route incomplete"
}
