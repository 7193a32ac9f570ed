// A supplier's warning, from the pantry to the matrix, the cell's panel and the sheet.
import test_tabs { BrowserTab, becomes_true, css, open_tab }
import ./driver {
  add_ingredient, add_to_recipe, affected, corner_of, download_sheet, drag, missing,
  open_ingredient, pick, sheet_lines, sign, tags,
}
import ./rules/example { fennel_street }
import ./rules/fixtures { stock }
import ./rules/ingredients { Ingredient }
import ./rules/stations { Station }

with test_tabs

fn warn(tab: BrowserTab, ingredient: Str, allergen: Str) {
  open_ingredient(tab, ingredient)
  pick(tab, "It may contain", [allergen])
}

fn column(tab: BrowserTab, allergen: Str) -> Text {
  tab.texts(css(".product")).map(product => sign(tab, "{product}, {allergen}")).join(" ")
}

test "a praline's hazelnut is shared but its peanut isn't, and only the peanut may be a warning" {
  set_time_limit(120s)
  tab = open_tab("/")
  add_ingredient(tab, "Praline paste", contains: ["Hazelnut", "Milk"], may_contain: ["Peanut"])
  add_to_recipe(tab, "Croissant", "Praline paste")
  expect column(tab, "hazelnut") == ". . R! E R E!" and column(tab, "peanut") == ". . S! . . ."
  expect affected(tab) == ["Croissant", "Meringue"] and missing(tab) == 6
  tab.click("Meringue, hazelnut")
  expect tab.texts(css(".cause")) == ["Shares Pastry rack with Croissant"]
  expect sheet_lines(tab).has("- Praline paste. Contains: hazelnut and milk. May contain: peanut.")
  for target in ["Croissant, hazelnut", "May contain", "Croissant, peanut", "May contain"] {
    tab.click(target)
  }

  expect sign(tab, "Croissant, peanut") == "S" and sign(tab, "Croissant, hazelnut") == "R!"
}

test "a warning on Butter outlasts the grinder's dust, and lights nothing" {
  set_time_limit(120s)
  tab = open_tab("/")
  warn(tab, "Butter", "Almond")
  cell = "Croissant, almond"
  expect column(tab, "almond") == ". . DS! R EDS D" and affected(tab) == []
  expect tab.attribute(cell, "aria-description")
    == "possible contact and a supplier's warning, and the label says nothing"
  expect tab.texts(css(".legend li:has(.by-supplier)")) == ["Supplier's warning"]

  for target in ["Almond grinder", "Try every spot"] { tab.click(target) }
  expect becomes_true(10s, () => tab.has_text(css(".scout"), "supplier mark aren't counted"))
  expect tab.attribute(css(".spot[transform='translate(400 440)']"), "class") == "spot"
  tab.click("Try every spot")

  drag(tab, "K9", "K12")
  tab.click(cell)
  expect sign(tab, cell) == "S!" and tags(tab, cell) == [] and affected(tab) == []
  expect tab.count(css(".lit-stretch, .station.lit, .zone.faded, .cause")) == 0
  expect tab.texts(css("#trace :is(.finding, .supplier)")) == [
    "A supplier warns of it, so no move can clear the mark. Nothing is lit on the plan.",
    "The supplier of Butter says it may contain almond.",
  ]

  open_ingredient(tab, "Butter")
  tab.click("Remove: Almond")
  expect affected(tab) == ["Croissant"]
    and sign(tab, cell) == "."
    and tags(tab, cell) == ["changed"]
}

test "a cell with both dust and a supplier's warning lists both, and lights the dust" {
  set_time_limit(120s)
  tab = open_tab("/")
  warn(tab, "Butter", "Almond")
  tab.click("Croissant, almond")
  expect tab.texts(css("#trace :is(.finding, .cause, .supplier)")) == [
    "Contact is possible, and is lit on the plan. A supplier also warns of it, so no move can clear the mark.",
    "Crosses the dust from Almond grinder at G7–P7, between Pastry bench and Deck oven",
    "The supplier of Butter says it may contain almond.",
  ]
  expect tab.attribute(css(".lit-stretch"), "d") == "M260 260L620 260"
}

fn expect_soy_warning(tab: BrowserTab) {
  expect column(tab, "soy") == "S! S! S! ES! R ." and missing(tab) == 6
  expect affected(tab) == ["Sourdough loaf", "Sesame bagel", "Croissant"]
  expect affected(tab).flat_map(product => tags(tab, "{product}, soy")) == ["new", "new", "new"]
  expect tab.count(css(".tag")) == 3
}

test "a warning on Wheat flour affects three labels, and is undone and kept like any other change" {
  set_time_limit(120s)
  tab = open_tab("/")
  warn(tab, "Wheat flour", "Soy")
  expect_soy_warning(tab)
  parts = download_sheet(tab).split_text("\n\n").list().map(part => "{part}")
  warned =
    parts.filter(part => part.contains("The supplier of Wheat flour says it may contain soy."))
  expect warned.map(part => "{part.lines()[0]}")
    == ["Sourdough loaf", "Sesame bagel", "Croissant", "Frangipane tart"]

  tab.click("Undo")
  expect column(tab, "soy") == ". . . E! R ." and affected(tab) == [] and missing(tab) == 3
  tab.click("Redo")
  expect_soy_warning(tab)
  drag(tab, "K9", "K5")
  tab.click("Put the floor back")
  tab.reload()
  expect corner_of(tab, "Almond grinder") == "K9"
  expect_soy_warning(tab)

  for target in ["Start over", "Replace my plan"] { tab.click(target) }
  expect column(tab, "soy") == ". . . E! R ."
}

test "a route that's being drawn doesn't call a supplier's warning contact" {
  tab = open_tab("/")
  warn(tab, "Sugar", "Sulphites")
  for target in ["Meringue", "Draw a new route", "Cake rack"] { tab.click(target) }
  expect tab.texts(css(".met"))
    == ["Possible contact so far: wheat, almond, hazelnut, milk and soy."]
}

test "a multigrain mix's dust carries its rye and barley, but not its supplier's lupin" {
  set_time_limit(120s)
  tab = open_tab("/")
  add_ingredient(tab, "Multigrain mix", contains: ["Barley", "Rye"], may_contain: ["Lupin"])
  tab.click("It's a powder")
  add_to_recipe(tab, "Sourdough loaf", "Multigrain mix")
  expect driver.columns_after_soy(tab) == ["Rye", "Barley", "Lupin"] and missing(tab) == 8
  for grain in ["rye", "barley"] { expect column(tab, grain) == "R! E! . . . ." }
  tab.click("Close the product")
  others: List<Text> = ["Spiral mixer (multigrain mix)", "Bread bench (multigrain mix)"]
  expect mix_left_out(tab) == ["Flour sieve (ground almonds and multigrain mix)"] + others

  for target in ["Flour sieve", "Multigrain mix", "Close the station"] { tab.click(target) }
  for grain in ["rye", "barley"] { expect column(tab, grain) == "R! ED! D! D! . ." }
  expect column(tab, "lupin") == "S! . . . . ." and missing(tab) == 12
  expect mix_left_out(tab) == others and tab.count(css(".zone.shade-4")) == 1

  open_ingredient(tab, "Multigrain mix")
  tab.click("It's a powder")
  expect driver.notice(tab)
    == "Multigrain mix has to stay a powder. Its dust is raised at Flour sieve."
  expect tab.is_checked("It's a powder") and missing(tab) == 12

  // An edit reaches the zone at once.
  pick(tab, "It contains", ["Lupin"])
  expect column(tab, "lupin") == "R! ED! D! D! . ."
}

fn mix_left_out(tab: BrowserTab) -> List<Text> {
  tab.texts(css(".dust-left-out button")).filter(text => text.contains("multigrain"))
}

test "her assumptions say how far a warning goes, and not that suppliers are left out" {
  tab = open_tab("/")
  ending = "hands, tools and drafts aren't modeled. A supplier's warning isn't passed on by sharing or dust."
  expect tab.has_text(css("[aria-label='Your assumptions']"), ending)
  expect sheet_lines(tab).any(line => line.ends_with(ending))
}

test "starting over takes her own powder out of every panel that's showing it" {
  set_time_limit(120s)
  var bakery = fennel_street()
  mix = stock(edit bakery, Ingredient {
    name: "Rye mix",
    contains: [:rye],
    may_contain: [:soy],
    is_powder: true,
  })

  bakery.apply(:set_recipe(example.sourdough_loaf, [mix]))
  bakery.apply(:put_station(example.flour_sieve, Station {
    ..bakery.stations[example.flour_sieve],
    powders: [mix],
  }))

  tab = open_tab("/")
  driver.load(tab, bakery, bakery)
  tab.click("Sourdough loaf, soy")
  panels: List<List<Text>> = [[], ["Flour sieve"], ["Sourdough loaf"], ["Pantry"], ["Edit Rye mix"]]
  for clicks in panels {
    for target in clicks { tab.click(target) }
    expect tab.screen().contains("The supplier of Rye mix")
    for target in ["Start over", "Replace my plan"] { tab.click(target) }
    expect (clicks, tab.screen().contains("Rye"), tab.count(css(".inspector .panel")))
      == (clicks, false, 1)
    tab.click("Undo")
  }
}
