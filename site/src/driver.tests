// What the page tests do to the page, and how they read it back.
import json { Json }
import test_tabs { BrowserTab, css, open_blank_tab, role }
import ./rules/allergens { Allergen }
import ./rules/bakery { Bakery, Change }
import ./rules/columns
import ./rules/ingredients { Staple }
import ./rules/products { ProductId }

pub table Screen | width: Int | height: Int | pixel_ratio: F64 | is_dark: Bool | is_touched: Bool {
  light          | 1280       | 800         | 1.0              | false         | false
  dark           | 1280       | 800         | 1.0              | true          | false
  laptop         | 1366       | 768         | 1.0              | false         | false
  desktop        | 1920       | 950         | 1.0              | false         | false
  tablet         | 1280       | 800         | 1.0              | false         | true
  phone          | 390        | 800         | 1.0              | false         | true
  sharp_phone    | 390        | 800         | 3.0              | false         | false
  sideways_phone | 844        | 390         | 1.0              | false         | true
}

pub fn open_on(screen: Screen) -> BrowserTab {
  tab = open_blank_tab()
  if screen.is_touched { tab.add_touch_screen() }
  tab.set_dark_mode(screen.is_dark)
  tab.resize(screen.width, screen.height, pixel_ratio: screen.pixel_ratio)
  tab.visit("/")
  tab
}

// Reads a product's signs, for wheat, almond, hazelnut, sesame, milk, egg and soy. R is the recipe,
// E is shared equipment, D is dust and S is a supplier. ! is missing from the label, and ? is only
// on the label.
pub fn signs(tab: BrowserTab, product: Str) -> Text {
  columns.first_seven.map(allergen => sign(tab, "{product}, {allergen.name}")).join(" ")
}

// The same for one cell, such as "Croissant, almond".
pub fn sign(tab: BrowserTab, label: Str) -> Text {
  cell = "[aria-label='{label}']"
  classes = tab.attribute(css("{cell} .sign"), "class") else ""
  gap = if classes.contains("gap") { "!" } else { "" }
  if classes.contains("mark-in_recipe") { return "R{gap}" }
  if classes.contains("mark-untraced") {
    return if classes.contains("named") { ".?{gap}" } else { ".{gap}" }
  }

  "E".repeat(tab.count(css("{cell} .by-equipment")))
    + "D".repeat(tab.count(css("{cell} .by-dust")))
    + "S".repeat(tab.count(css("{cell} .by-supplier")))
    + gap
}

// The middle of a square, such as "K9".
fn middle_of(square: Str) -> (F64, F64) {
  row = square[1..].to_int() else panic("a square's name ends in its row")
  (F64(Int(square[0] - 'A') * 40 + 20), F64(row * 40 - 20))
}

pub fn point(tab: BrowserTab, square: Str) {
  (x, y) = middle_of(square)
  tab.point_at(css("#floor"), x, y)
}

pub fn tap_square(tab: BrowserTab, square: Str) {
  (x, y) = middle_of(square)
  tab.finger_down(css("#floor"), x, y)
  tab.finger_up()
}

pub fn click_squares(tab: BrowserTab, squares: [Str]) {
  for square in squares {
    point(tab, square)
    tab.pointer_down()
    tab.pointer_up()
  }
}

// Drags from one square to another, and doesn't let go.
pub fn carry(tab: BrowserTab, from: Str, to: Str) {
  point(tab, from)
  tab.pointer_down()
  point(tab, to)
}

pub fn drag(tab: BrowserTab, from: Str, to: Str) {
  carry(tab, from, to)
  tab.pointer_up()
}

// The square that a station's top left corner is drawn on.
pub fn corner_of(tab: BrowserTab, station: Str) -> Text {
  transform = tab.attribute(css(".station[aria-label='{station}']"), "transform") else ""
  numbers = transform["translate(".size..transform.size - 1].words()
    .list()
    .filter_map(word => word.to_int())
  "{Char(u8(65 + numbers[0] / 40))}{numbers[1] / 40 + 1}"
}

// The saved plan as it stands in the browser's storage, if anything has been saved.
pub fn stored_text(tab: BrowserTab) -> Text? { tab.stored(:unsent, "bakery") }

// The page takes this for another tab's save.
pub fn store_text(tab: BrowserTab, text: Str?, is_heard: Bool = true) {
  tab.store(:unsent, "bakery", text, is_heard: is_heard)
}

pub data Stored { bakery: Bakery, baseline: Bakery, unwanted: List<Allergen> = [] }
pub Stored is Json { is_saved = true }

pub fn read_stored(tab: BrowserTab) -> Stored {
  json.decode_saved<Stored>(stored_text(tab) else panic("the test has saved something"))
}

// Another tab saves this plan, and this tab hears of it.
pub fn load(tab: BrowserTab, plan: Bakery, baseline: Bakery, unwanted: [Allergen] = []) {
  store_text(tab, json.encode(Stored { bakery: plan, baseline, unwanted }))
}

// Another tab adds an ingredient to a recipe, and this tab doesn't hear of it.
pub fn miss_a_save(tab: BrowserTab, product: ProductId, added: Staple, in_baseline: Bool = false) {
  var stored = read_stored(tab)
  change = Change.set_recipe(product, stored.bakery.products[product].recipe + [added.id()])
  stored.bakery.apply(change)
  if in_baseline { stored.baseline.apply(change) }
  store_text(tab, json.encode(stored), is_heard: false)
}

pub fn last_sheet(tab: BrowserTab) -> Text {
  tab.downloads().last()?.text() else panic("the test has downloaded a sheet")
}

pub fn download_sheet(tab: BrowserTab) -> Text {
  tab.click("Review sheet")
  last_sheet(tab)
}

pub fn sheet_lines(tab: BrowserTab) -> List<Text> {
  download_sheet(tab).lines().map(line => "{line}")
}

// Puts the cake mixer at C15, the egg whisk at A15 and the cake bench at A13, and doesn't let go.
pub fn wall_in_the_whisk(tab: BrowserTab) {
  drag(tab, "D14", "C15")
  drag(tab, "B11", "A15")
  carry(tab, "I14", "A13")
}

// Adds to a field of chips, such as "Recipe" or "It may contain".
pub fn pick(tab: BrowserTab, field: Str, options: [Str]) {
  for option in options {
    tab.type(field, option)
    tab.click(role(:option, option))
  }
}

pub fn open_ingredient(tab: BrowserTab, name: Str) {
  tab.click("Pantry")
  tab.click("Edit {name}")
}

// Leaves the new ingredient's panel open.
pub fn add_ingredient(tab: BrowserTab, name: Str, contains: [Str] = [], may_contain: [Str] = []) {
  tab.click("Pantry")
  tab.type("New ingredient", name)
  tab.click("Add ingredient")
  pick(tab, "It contains", contains)
  pick(tab, "It may contain", may_contain)
}

pub fn add_to_recipe(tab: BrowserTab, product: Str, ingredient: Str) {
  tab.click(product)
  pick(tab, "Recipe", [ingredient])
}

pub fn affected(tab: BrowserTab) -> List<Text> { tab.texts(css(".affected b")) }

pub fn missing(tab: BrowserTab) -> Int {
  total = tab.texts(css(".totals .badge"))[1]
  total.cut(' ').0.to_int() else panic("the total starts with a number")
}

pub fn tags(tab: BrowserTab, cell: Str) -> List<Text> {
  tab.texts(css("[aria-label='{cell}'] .tag")).map(tag => tag.lower_ascii())
}

pub fn columns_after_soy(tab: BrowserTab) -> List<Text> { tab.texts(css(".matrix th"))[8..] }

// Reads the one notice that's showing, and dismisses it.
pub fn notice(tab: BrowserTab) -> Text {
  text = tab.texts(css(".toast")).join(" | ")
  tab.click("Dismiss")
  text.replace(" ×", "")
}
