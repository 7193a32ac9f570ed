import test_tabs { css, open_tab }
import ../driver { signs }

with test_tabs

test "the matrix matches the example bakery, as worked out by hand" {
  tab = open_tab("/")
  expect tab.texts(css("thead tr")) == ["Product Wheat Almond Hazelnut Sesame Milk Egg Soy"]
  expect signs(tab, "Sourdough loaf") == "R . . E . . ."
  expect signs(tab, "Sesame bagel") == "R . . R . . ."
  expect signs(tab, "Croissant") == "R D! . . R R ."
  expect signs(tab, "Frangipane tart") == "R R E . R R E!"
  expect signs(tab, "Hazelnut torte") == "E ED R . R R R"
  expect signs(tab, "Meringue") == "E! D . . E R ."
}
