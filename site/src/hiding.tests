// Hiding a column, from the menu to the matrix, the sheet and the saved plan.
import test_tabs { BrowserTab, css, open_tab, role }
import ./driver {
  add_ingredient, affected, columns_after_soy, drag, load, missing, open_ingredient, open_on,
  read_stored, sheet_lines, store_text, stored_text,
}
import ./rules/allergens { Allergen }
import ./rules/bakery { Bakery }
import ./rules/example { fennel_street }
import ./rules/fixtures { at, stock }
import ./rules/ingredients { Ingredient }
import ./rules/stations { Station, StationId }

with test_tabs

// The page saved this before it could hide a column. It's the example, and a baseline to match,
// with Walnut pieces, Mustard seeds and Dried apricots in the pantry.
const before_hiding: Str = embed "before_hiding.json"

fn with_ten_columns() -> BrowserTab {
  tab = open_tab("/")
  store_text(tab, before_hiding)
  tab.reload()
  tab
}

// Picks each of these in "Columns", and closes it.
fn toggle(tab: BrowserTab, allergens: [Str]) {
  tab.click("Columns")
  for allergen in allergens { tab.click(role(:menuitemcheckbox, allergen)) }
  tab.press("escape")
}

// The items of "Columns" that match a selector.
fn offered(tab: BrowserTab, selector: Str = "") -> Text {
  tab.click("Columns")
  items = tab.texts(css("[role=menuitemcheckbox]{selector}")).join(" ")
  tab.press("escape")
  items
}

fn headings(tab: BrowserTab) -> Text { tab.texts(css(".matrix th"))[1..].join(" ") }
fn hidden_line(tab: BrowserTab) -> Text { tab.texts(css(".hidden-columns p")).join("") }

const seven = "Wheat Almond Hazelnut Sesame Milk Egg Soy"
const eight = "{seven} Sulphites"
const ten = "{seven} Walnut Mustard Sulphites"
const both = "Hidden: walnut and mustard."

test "a plan that was saved before columns could be hidden opens with none hidden" {
  set_time_limit(120s)
  tab = with_ten_columns()
  expect headings(tab) == ten and offered(tab, "[aria-checked=true]") == ten and missing(tab) == 3
  expect not tab.screen().contains("Hidden") and not tab.is_visible("Show all")
}

test "hidden columns close up, are named in order on the page and the sheet, and affect no label" {
  set_time_limit(120s)
  tab = with_ten_columns()
  review = tab.texts(css(".review"))
  toggle(tab, ["Mustard", "Walnut"])
  expect headings(tab) == eight and hidden_line(tab) == both
  expect offered(tab) == ten and offered(tab, "[aria-checked=false]") == "Walnut Mustard"
  expect tab.is_visible("There are 8 columns. Scroll sideways for any that are out of view.")
  expect affected(tab) == [] and missing(tab) == 3 and tab.texts(css(".review")) == review
  expect not tab.is_visible("Make this the baseline")
  expect sheet_lines(tab)[2..4] == [
    "The matrix has columns for wheat, almond, hazelnut, sesame, milk, egg, soy and sulphites. "
      + "An allergen with no column isn't ruled out.",
    both,
  ]
}

test "her choice is undone, redone, shared between tabs and kept after a reload" {
  set_time_limit(120s)
  (tab, second) = (with_ten_columns(), open_tab("/"))
  toggle(tab, ["Mustard", "Walnut"])
  tab.click("Undo")
  expect headings(tab) == "{seven} Walnut Sulphites" and hidden_line(tab) == "Hidden: mustard."
  tab.click("Redo")
  expect headings(tab) == eight and headings(second) == eight and hidden_line(second) == both
  tab.reload()
  expect headings(tab) == eight and hidden_line(tab) == both

  tab.click("Show all")
  expect headings(tab) == ten and hidden_line(tab) == "" and tab.is_focused("Columns")
  expect not sheet_lines(tab).any(line => line.contains("Hidden"))
  tab.click("Undo")
  expect headings(tab) == eight and hidden_line(tab) == both
}

test "putting the floor back and a new baseline keep her choice, and starting over forgets it" {
  set_time_limit(120s)
  tab = with_ten_columns()
  toggle(tab, ["Mustard", "Walnut"])
  for button in ["Put the floor back", "Make this the baseline"] {
    drag(tab, "K9", "K12")
    expect affected(tab) == ["Croissant"] and missing(tab) == 2
    tab.click(button)
    expect affected(tab) == [] and headings(tab) == eight and hidden_line(tab) == both
  }

  for target in ["Start over", "Replace my plan"] { tab.click(target) }
  add_ingredient(tab, "Walnut pieces", contains: ["Walnut"])
  expect columns_after_soy(tab) == ["Walnut"] and hidden_line(tab) == ""
}

test "an allergen that loses its column isn't named as hidden, but her choice is remembered" {
  set_time_limit(120s)
  tab = with_ten_columns()
  toggle(tab, ["Mustard", "Walnut"])
  open_ingredient(tab, "Walnut pieces")
  tab.click("Remove")
  expect hidden_line(tab) == "Hidden: mustard." and offered(tab) == "{seven} Mustard Sulphites"

  // Nor is it lost when she makes another choice meanwhile.
  toggle(tab, ["Sulphites", "Sulphites"])
  add_ingredient(tab, "Walnut oil", contains: ["Walnut"])
  expect headings(tab) == eight and hidden_line(tab) == both
}

test "one of the first seven can be hidden once it has no marks, and comes back in its place" {
  set_time_limit(120s)
  tab = open_tab("/")
  for target in [
    "Hazelnut torte",
    "Remove: Soy lecithin",
    "Hazelnut torte, soy",
    "Nothing",
    "Make this the baseline",
  ] {
    tab.click(target)
  }

  expect missing(tab) == 2
  toggle(tab, ["Soy"])
  expect headings(tab) == "Wheat Almond Hazelnut Sesame Milk Egg"
  expect hidden_line(tab) == "Hidden: soy." and missing(tab) == 2
  toggle(tab, ["Soy"])
  expect headings(tab) == seven and hidden_line(tab) == ""
}

test "on a phone, hiding the selected cell's column by keyboard closes its panel, and seven fit" {
  set_time_limit(120s)
  tab = with_ten_columns()
  tab.resize(390, 800)
  tab.click("Croissant, sulphites")
  expect tab.overflows_horizontally(css(".matrix > :has(table)"))
  tab.press_in("Columns", "enter")
  for key in ["w", "a", "enter", "down", "enter"] { tab.press(key) }
  expect hidden_line(tab) == both and tab.count(css("#trace")) == 1
  for key in ["down", "space"] { tab.press(key) }
  expect tab.count(css("#trace")) == 0 and not tab.overflows_horizontally(css("html"))
  menu = tab.bounding_box(role(:menu))
  expect menu.x >= 0.0 and menu.x + menu.width <= 390.0

  tab.press("escape")
  expect tab.is_focused("Columns") and headings(tab) == seven
  expect hidden_line(tab) == "Hidden: walnut, mustard and sulphites."
  expect not tab.overflows_horizontally(css("html, .panel, .matrix > :has(table)"))
  expect not tab.screen().contains("Scroll sideways")
  tab.press_in("Show all", "enter")
  expect headings(tab) == ten and tab.count(css("#trace")) == 0
}

test "a cell's panel stays closed when its column comes back, however it was hidden" {
  set_time_limit(120s)
  (tab, second) = (with_ten_columns(), open_tab("/"))
  toggle(tab, ["Walnut"])
  tab.click("Undo")
  tab.click("Croissant, walnut")
  expect tab.count(css("#trace")) == 1
  match each("the menu", "Redo", "another tab") {
    "the menu" => toggle(tab, ["Walnut"])
    "Redo" => tab.click("Redo")
    else => toggle(second, ["Walnut"])
  }

  tab.click("Show all")
  expect tab.count(css("#trace")) == 0
  expect tab.attribute("Croissant, walnut", "aria-pressed") == "false"
}

test "a column is hidden and shown by touch" {
  set_time_limit(120s)
  tab = open_on(:phone)
  store_text(tab, before_hiding)
  tab.tap("Columns")
  for allergen in ["Mustard", "Sulphites", "Walnut", "Sulphites"] {
    tab.tap(role(:menuitemcheckbox, allergen))
  }

  expect headings(tab) == eight and hidden_line(tab) == both
}

test "a column with a mark or a changed cell can't be hidden, and the menu says why" {
  set_time_limit(120s)
  tab = open_tab("/")
  for target in ["Hazelnut torte", "Remove: Soy lecithin"] { tab.click(target) }
  expect driver.tags(tab, "Hazelnut torte, soy") == ["changed"]
  expect offered(tab, "[aria-disabled=true]") == seven
  stored = stored_text(tab)
  tab.press_in("Columns", "enter")
  expect tab.is_visible("A column stays in view while it has a mark or a changed cell.")
  for _ in 0..7 {
    for key in ["enter", "down"] { tab.press(key) }
  }

  tab.press("escape")
  expect tab.count(role(:menu)) == 0 and tab.is_focused("Columns")
  expect headings(tab) == seven and stored_text(tab) == stored
}

test "a hidden column comes back for a mark, and is hidden again once its change is dealt with" {
  set_time_limit(120s)
  tab = with_ten_columns()
  toggle(tab, ["Mustard", "Walnut"])
  driver.add_to_recipe(tab, "Croissant", "Walnut pieces")
  expect headings(tab) == "{seven} Walnut Sulphites" and hidden_line(tab) == "Hidden: mustard."
  expect driver.sign(tab, "Croissant, walnut") == "R!" and missing(tab) == 5
  expect sheet_lines(tab)[3] == "Hidden: mustard."
  expect offered(tab, "[aria-disabled=true]") == "{seven} Walnut"

  for target in ["Make this the baseline", "Remove: Walnut pieces"] { tab.click(target) }
  expect driver.tags(tab, "Croissant, walnut") == ["changed"]
  tab.click("Make this the baseline")
  expect headings(tab) == eight and hidden_line(tab) == both
}

test "a hidden column comes back during a drag that gives it a mark" {
  set_time_limit(120s)
  var bakery = fennel_street()
  walnut =
    stock(edit bakery, Ingredient { name: "Ground walnuts", contains: [:walnut], is_powder: true })
  mill = Station { name: "Mill", kind: :grinder, corner: at(0, 14), powders: [walnut], reach: 1 }
  bakery.apply(:put_station(StationId(20), mill))
  tab = open_tab("/")
  load(tab, bakery, bakery)
  toggle(tab, ["Walnut"])
  expect hidden_line(tab) == "Hidden: walnut."
  driver.carry(tab, "A15", "M5")
  expect driver.sign(tab, "Croissant, walnut") == "D!" and hidden_line(tab) == ""
  driver.point(tab, "A15")
  expect headings(tab) == seven and hidden_line(tab) == "Hidden: walnut."
}

test "Show all also forgets a choice that was only remembered" {
  set_time_limit(120s)
  tab = with_ten_columns()
  toggle(tab, ["Mustard", "Walnut"])
  open_ingredient(tab, "Walnut pieces")
  for target in ["Remove", "Show all"] { tab.click(target) }
  add_ingredient(tab, "Walnut oil", contains: ["Walnut"])
  expect headings(tab) == ten and hidden_line(tab) == ""
}

fn plans(tab: BrowserTab) -> (Bakery, Bakery) {
  stored = read_stored(tab)
  (stored.bakery, stored.baseline)
}

test "hiding and showing alter neither plan, nor a total or a list, while a label is affected" {
  set_time_limit(120s)
  tab = with_ten_columns()
  for target in ["Croissant, walnut", "May contain"] { tab.click(target) }
  drag(tab, "K9", "K12")
  findings = css(".totals, .review")
  before = (plans(tab), tab.texts(findings))
  toggle(tab, ["Walnut", "Mustard", "Sulphites", "Sulphites"])
  expect hidden_line(tab) == both and (plans(tab), tab.texts(findings)) == before
  expect sheet_lines(tab).has("Label: Contains wheat, milk and egg. May contain walnut.")
  tab.click("Show all")
  expect headings(tab) == ten and (plans(tab), tab.texts(findings)) == before
}

// There's one product, which has no marks, and all 24 allergens have a column.
fn with_every_column(unwanted: [Allergen]) -> BrowserTab {
  var bakery = fixtures.with_products([])
  bakery.apply(:name_product(fixtures.loaf, "Loaf"))
  stock(edit bakery, Ingredient { name: "Everything", contains: Allergen.all })
  tab = open_tab("/")
  tab.set_reduced_motion(true)
  load(tab, bakery, bakery, unwanted: unwanted)
  tab
}

test "the longest names have room in their headings when only seven columns are shown" {
  set_time_limit(120s)
  tab = with_every_column(Allergen.all[..15] + [Allergen.peanut, Allergen.fish])
  expect headings(tab) == "Macadamia Lupin Mustard Celery Sulphites Crustaceans Molluscs"
  for (width, height) in [(360, 740), (667, 375), (1280, 800)] {
    tab.resize(width, height)
    expect (width, tab.bounding_box(css("th", text: "Crustaceans")).height >= 72.0) == (width, true)
    expect not tab.overflows_horizontally(css("html, .panel, .matrix > :has(table), th"))
  }
}

test "with all 24 hidden, each is named and can be got back on a small screen" {
  set_time_limit(120s)
  (width, height) = each((360, 740), (667, 375))
  tab = with_every_column(Allergen.all)
  tab.resize(width, height)
  expect headings(tab) == "" and tab.texts(css(".product")) == ["Loaf No route"]
  expect hidden_line(tab)
    == "Hidden: wheat, almond, hazelnut, sesame, milk, egg, soy, rye, barley, oats, walnut, pecan, "
      + "cashew, pistachio, Brazil nut, macadamia, peanut, lupin, mustard, celery, sulphites, fish, "
      + "crustaceans and molluscs."
  expect not tab.overflows_horizontally(css("html, .panel"))
  tab.click("Columns")
  menu = tab.bounding_box(role(:menu))
  expect menu.y >= 0.0 and menu.y + menu.height <= F64(height)
  tab.screenshot("all-hidden-{width}")
  for allergen in reverse Allergen.all { tab.click(role(:menuitemcheckbox, allergen.label)) }
  expect headings(tab) == Allergen.all.map(allergen => allergen.label).join(" ")
  expect hidden_line(tab) == ""
}
