import test_tabs { BoundingBox, css, open_tab }
import ../driver { affected, click_squares, download_sheet, drag, load, missing, sign, signs, tags }
import ../rules/example { ExampleStation, fennel_street }
import ../rules/fixtures { at, move, stock }
import ../rules/ingredients { Ingredient }
import ../rules/products { Step }

with test_tabs

test "the matrix matches the example bakery, as worked out by hand" {
  tab = open_tab("/")
  expect tab.texts(css("thead tr")) == ["Product Wheat Almond Hazelnut Sesame Milk Egg Soy"]
  expect signs(tab, "Sourdough loaf") == "R . . E . . ."
  expect signs(tab, "Sesame bagel") == "R . . R . . ."
  expect signs(tab, "Croissant") == "R D! . . R R ."
  expect signs(tab, "Frangipane tart") == "R R E . R R E!"
  expect signs(tab, "Hazelnut torte") == "E ED R . R R R"
  expect signs(tab, "Meringue") == "E! D . . E R ."
}

test "sorted rows keep their own tags during a change, and their order isn't saved" {
  set_time_limit(120s)
  tab = open_tab("/")
  by_name: List<Text> = [
    "Croissant", "Frangipane tart", "Hazelnut torte", "Meringue", "Sesame bagel", "Sourdough loaf",
  ]
  tab.click("Product")
  expect tab.texts(css(".product")) == by_name and tab.is_disabled("Undo")
  drag(tab, "K9", "K5")
  expect tab.texts(css(".product")) == by_name
  expect by_name.map(product => tags(tab, "{product}, almond").join(""))
    == ["", "", "", "changed", "new", "new"]
  expect affected(tab) == ["Sourdough loaf", "Sesame bagel", "Meringue"] and missing(tab) == 5
  tab.reload()
  expect tab.texts(css(".product"))[0] == "Sourdough loaf"
}

test "a route that has lost its stations is pointed out, though its bends are left" {
  tab = open_tab("/")
  for target in ["Meringue", "Draw a new route"] { tab.click(target) }
  click_squares(tab, ["B11", "A16", "B16", "Q15"])
  for target in ["Finish route", "Egg whisk", "Remove", "Cake oven", "Remove"] { tab.click(target) }
  expect tab.texts(css(".product")).last() == "Meringue Route incomplete"
}

test "the matrix and the sheet warn of just the routes with under two stops, whatever their bends" {
  set_time_limit(120s)
  tab = open_tab("/")
  for stops in 0..=3 {
    for bends in 0..=2 {
      route = List.filled_by(stops, i => Step.stop(ExampleStation.all[i].id()))
        + List.filled_by(bends, i => Step.bend(at(i, 15)))
      bakery = fennel_street().after(:set_route(example.sourdough_loaf, route))
      load(tab, bakery, bakery)
      is_partial = stops < 2 and not route.is_empty()
      warning = if route.is_empty() {
        "No route"
      } else if is_partial {
        "Route incomplete"
      } else {
        ""
      }

      expect (stops, bends, tab.texts(css(".product .warning")).join("")) == (stops, bends, warning)

      sheet = download_sheet(tab)
      expect sheet.contains("Route: none, so no contact can be traced") == route.is_empty()
      expect sheet.contains("(incomplete, with fewer than two stops)") == is_partial
    }
  }
}

test "a route out of a walled-in station always has one warning, and its panel has each stretch" {
  set_time_limit(120s)
  (whisk, mixer, oven) = (example.egg_whisk, example.cake_mixer, example.cake_oven)
  var walled = fennel_street()
  move(edit walled, mixer, at(2, 14))
  move(edit walled, whisk, at(0, 14))
  move(edit walled, example.cake_bench, at(0, 12))
  cases: List<(List<Step>, Text, Int)> = [
    ([:stop(whisk)], "Route incomplete", 0),
    ([:stop(whisk), :bend(at(6, 14))], "Route incomplete", 1),
    ([:stop(whisk), :bend(at(6, 14)), :stop(oven)], "Route blocked", 1),
    ([:stop(whisk), :stop(oven), :stop(whisk), :stop(oven)], "Route blocked", 3),
    ([:stop(whisk), :stop(mixer), :stop(oven)], "", 0),

    // A stop elsewhere on the route doesn't excuse it.
    ([:stop(whisk), :stop(oven), :stop(mixer)], "Route blocked", 1),
  ]

  tab = open_tab("/")
  tab.click("Meringue")
  for (route, warning, stretches) in cases {
    bakery = walled.after(:set_route(example.meringue, route))
    load(tab, bakery, bakery)
    expect (route, tab.texts(css(".product .warning")).join("")) == (route, warning)
    expect (route, tab.count(css(".inspector .blocked"))) == (route, stretches)
  }
}

test "a tag stays on one line and within its own column, on any screen" {
  set_time_limit(120s)
  tab = open_tab("/")
  tab.set_reduced_motion(true)
  load(tab, fennel_street().after(:set_route(example.meringue, [])), fennel_street())
  for (width, height) in [(360, 740), (390, 800), (667, 375), (1024, 768), (1920, 950)] {
    tab.resize(width, height)
    cell = tab.bounding_box("Meringue, almond")
    tag = tab.bounding_box(css("[aria-label='Meringue, almond'] .tag"))
    expect (width, tag.x >= cell.x and tag.x + tag.width <= cell.x + cell.width) == (width, true)
    expect (width, tag.height) == (width, 11.0)
  }
}

test "a column that only a label names goes with its wording, and takes its open cell along" {
  tab = open_tab("/")
  load(
    tab,
    fennel_street().after(:reword(example.croissant, :brazil_nut, :may_contain)),
    fennel_street(),
  )
  expect tab.texts(css("th")).last() == "Brazil nut" and sign(tab, "Croissant, Brazil nut") == ".?"
  expect driver.sheet_lines(tab).has("Label: Contains wheat, milk and egg. May contain Brazil nut.")
  tab.click("Croissant, Brazil nut")
  expect tab.texts(css("#trace h2")) == ["Croissant and Brazil nut"]
  tab.click("Nothing")
  expect tab.texts(css("th")).last() == "Soy" and tab.count(css("#trace")) == 0
}

fn is_within(inner: BoundingBox, outer: BoundingBox) -> Bool {
  inner.x >= outer.x and inner.x + inner.width <= outer.x + outer.width
}

test "all 24 columns can be reached with the product's name in view, and the page stays put" {
  set_time_limit(120s)
  (width, height) = each((1440, 900), (390, 800))
  var bakery = fennel_street()
  everything = stock(edit bakery, Ingredient { name: "Everything", contains: Allergen.all })
  bakery.apply(
    :set_recipe(
      example.sourdough_loaf,
      bakery.products[example.sourdough_loaf].recipe + [everything],
    )
  )
  tab = open_tab("/")
  tab.set_reduced_motion(true)
  tab.resize(width, height)
  load(tab, bakery, fennel_street())
  expect tab.count(css(".matrix th")) == 1 + 24 and missing(tab) == 48
  expect affected(tab) == ["Sourdough loaf", "Sesame bagel"]

  tab.scroll_by("Sesame bagel, wheat", 2000.0, 0.0)
  (name, cell) = (tab.bounding_box("Sesame bagel"), tab.bounding_box("Sesame bagel, molluscs"))
  panel = tab.bounding_box(css(".matrix"))
  expect is_within(name, panel) and is_within(cell, panel) and not name.overlaps(cell)
  tab.click("Sesame bagel, molluscs")
  expect tab.texts(css("#trace h2")) == ["Sesame bagel and molluscs"]
  expect not tab.overflows_horizontally(css("html, .panel"))
  tab.screenshot("wide-{width}")

  // The names are on top of the cells that pass under them, and the keyboard doesn't land there.
  tab.click("Sesame bagel")
  expect tab.value("Product name") == "Sesame bagel"
  tab.focus("Sesame bagel, molluscs")
  for allergen in reverse Allergen.all[..23] {
    tab.press("shift+tab")
    focused = tab.bounding_box("Sesame bagel, {allergen.word()}")
    expect (allergen, focused.x + 1.0 >= name.x + name.width) == (allergen, true)
  }

  for _ in 0..3 { tab.press_in("Almond grinder", "down") }
  tag = css("[aria-label='Croissant, almond'] .tag")
  expect tab.texts(tag) == ["changed"] and tab.bounding_box(tag).height == 11.0
  expect is_within(tab.bounding_box(tag), tab.bounding_box("Croissant, almond"))
  tab.scroll_by("Sesame bagel, almond", -2000.0, -2000.0)
  tab.screenshot("tag-{width}")
}
