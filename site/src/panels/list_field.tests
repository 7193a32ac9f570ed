import random
import test_tabs { BrowserTab, css, open_tab, role }
import unicode
import ../driver {
  add_ingredient, affected, corner_of, download_sheet, drag, last_sheet, load, missing, notice,
  open_ingredient, open_on, sheet_lines, sign, signs, store_text, tap_square,
}
import ../rules/example
import ../rules/fixtures { one_of }
import ../rules/ingredients { Ingredient, IngredientId }
import ../rules/names { Name }

with test_tabs

fn chips(tab: BrowserTab) -> List<Text> {
  tab.texts(css(".chip")).map(chip => chip.replace(" ×", ""))
}

// These tests are about which choice is taken.

fn enter(tab: BrowserTab, field: Str, text: Str) {
  tab.type(field, text)
  tab.press("enter")
}

// Leaves the sourdough's panel open.
fn open_with_two_milks() -> BrowserTab {
  tab = open_tab("/")
  add_ingredient(tab, "Almond milk", contains: ["Almond"])
  add_ingredient(tab, "Milk", contains: ["Milk"])
  tab.click("Sourdough loaf")
  tab
}

test "Enter takes Milk and not Almond milk, and adds nothing a second time" {
  set_time_limit(120s)
  tab = open_with_two_milks()
  enter(tab, "Recipe", " milk ")
  expect signs(tab, "Sourdough loaf") == "R . . E R! . ."
  expect affected(tab) == ["Sourdough loaf", "Sesame bagel"] and missing(tab) == 5
  enter(tab, "Recipe", "Milk")
  expect chips(tab) == ["Wheat flour", "Salt", "Milk"] and tab.value("Recipe") == ""
  tab.click("Undo")
  expect chips(tab) == ["Wheat flour", "Salt"]
}

test "a click or the arrows take another choice than the exact name, and just that one" {
  set_time_limit(120s)
  (has_milk, is_clicked) = (each(false, true), each(false, true))
  tab = open_with_two_milks()
  if has_milk { enter(tab, "Recipe", "Milk") }
  before = chips(tab)
  tab.type("Recipe", "Milk")
  if is_clicked {
    tab.click(role(:option, "Almond milk"))
  } else {
    for key in ["down", "enter"] { tab.press(key) }
  }

  tab.click(css("h1"))
  expect chips(tab) == before + ["Almond milk"]
}

test "however the pantry is ordered, a name that's typed in full adds itself and nothing else" {
  set_time_limit(120s)
  var rng = random.new(each(1, 2))
  var nested: List<Name> = ["Oat", "Goat", "Oat cream", "Oats", "Crème", "Crème fraîche", "Flour"]
  rng.shuffle(edit nested)
  var bakery = example.fennel_street()
  for i, name in nested {
    bakery.apply(:put_ingredient(IngredientId(100 + i), Ingredient { name }, copy bakery))
  }

  tab = open_tab("/")
  load(tab, bakery, bakery)
  tab.click("Sourdough loaf")
  var expected = chips(tab)
  var typed = nested + nested + ["Cream", "Salt"]
  rng.shuffle(edit typed)
  for name in typed {
    spellings: List<Text> = [name, " {name.lower_ascii()} ", unicode.upper(name)]
    enter(tab, "Recipe", one_of(edit rng, spellings))
    if not expected.has(name) { expected.push(name) }
    expect chips(tab) == expected
  }
}

test "a name that the list has is offered as already listed, and a click on it changes nothing" {
  tab = open_tab("/")
  tab.click("Sourdough loaf")
  tab.type("Recipe", "wheat flour")
  expect tab.texts(role(:option)) == ["Wheat flour (already listed)"]
  tab.click(role(:option))
  expect chips(tab) == ["Wheat flour", "Salt"] and tab.value("Recipe") == ""
  expect tab.is_disabled("Undo") and tab.count(css(".toast")) == 0
}

test "with no exact name, Enter takes the first match that isn't in the recipe" {
  tab = open_tab("/")
  tab.click("Sourdough loaf")
  for text in ["ground", "flour"] { enter(tab, "Recipe", text) }
  expect chips(tab) == ["Wheat flour", "Salt", "Ground almonds", "Spelt flour"]
}

// The rest are about what becomes of typed text when she doesn't pick a choice.

const may_contain = "It may contain"

fn type_for_butter(text: Str) -> BrowserTab {
  tab = open_tab("/")
  open_ingredient(tab, "Butter")
  tab.type(may_contain, text)
  tab
}

fn type_for_sourdough(text: Str) -> BrowserTab {
  tab = open_tab("/")
  tab.click("Sourdough loaf")
  tab.type("Recipe", text)
  tab
}

test "Tab records Peanut as Butter's warning, in one step" {
  tab = type_for_butter("Peanut")
  tab.press("tab")
  expect affected(tab) == ["Croissant", "Frangipane tart", "Hazelnut torte"] and missing(tab) == 6
  expect tab.value(may_contain) == "" and tab.is_focused("It's a powder")
  expect sheet_lines(tab)
    .any(line => line.ends_with("Butter. Contains: milk. May contain: peanut."))
  tab.click("Undo")
  expect affected(tab) == [] and missing(tab) == 3 and tab.is_disabled("Undo")
}

test "a click on the title records Tahini in the sourdough" {
  tab = type_for_sourdough("Tahini")
  tab.click(css("h1"))
  expect signs(tab, "Sourdough loaf") == "R . . R! . . ."
  expect affected(tab) == ["Sourdough loaf"] and missing(tab) == 4
}

test "a click on another product records the name for the one that she was typing in" {
  tab = type_for_sourdough("Tahini")
  tab.click("Meringue")
  expect sign(tab, "Sourdough loaf, sesame") == "R!"
  expect affected(tab) == ["Sourdough loaf"] and missing(tab) == 4
  expect tab.value("Product name") == "Meringue" and tab.value("Recipe") == ""
  expect chips(tab) == ["Eggs", "Sugar", "Vanilla"]
}

test "closing the panel moves a typed allergen from one list to the other, in one step" {
  set_time_limit(120s)
  tab = type_for_butter("milk")
  tab.click("Close the ingredient")
  products: List<Text> = ["Croissant", "Frangipane tart", "Hazelnut torte", "Meringue"]
  expect sheet_lines(tab).has("- Butter. Contains: none entered. May contain: milk.")
  expect products.map(product => sign(tab, "{product}, milk")) == ["S", "S", "S", ".?"]
  expect affected(tab) == products and missing(tab) == 3
  tab.click("Undo")
  expect sheet_lines(tab).has("- Butter. Contains: milk. May contain: none entered.")
  expect products.map(product => sign(tab, "{product}, milk")) == ["R", "R", "R", "E"]
  expect affected(tab) == [] and tab.is_disabled("Undo")
}

test "Tab or Enter clears text that names nothing, and says so" {
  tab = type_for_butter("peanuts")
  key = each("tab", "enter")
  tab.press(key)
  expect tab.value(may_contain) == "" and affected(tab) == []
  expect tab.is_focused(may_contain) == (key == "enter")
  expect notice(tab) == "“peanuts” wasn't added. Pick a name from the list."
}

test "Escape clears the text and records nothing, and only the next one closes the panel" {
  tab = type_for_butter(each("Peanut", "peanuts"))
  tab.press("escape")
  expect tab.value(may_contain) == "" and tab.is_focused(may_contain)
  tab.press("escape")
  expect tab.is_visible("Your pantry")
  expect affected(tab) == [] and tab.is_disabled("Undo") and tab.count(css(".toast")) == 0
}

test "part of a name is refused by Tab, and completed by Enter" {
  tab = type_for_sourdough("Tah")
  tab.press("tab")
  expect tab.value("Recipe") == "" and tab.is_disabled("Undo")
  expect notice(tab) == "“Tah” wasn't added. Pick a name from the list."
  tab.type("Recipe", "Tah")
  tab.press("enter")
  expect signs(tab, "Sourdough loaf") == "R . . R! . . ." and tab.count(css(".toast")) == 0
}

// `fresh` is a name that the list lacks, and `noted` is how the sheet shows that it was added.
table TriedField | label: Str       | listed: Str | fresh: Str | noted: Str {
  recipe         | "Recipe"         | "Salt"      | "Tahini"   | "Tahini. Contains: sesame."
  contains       | "It contains"    | "Milk"      | "Lupin"    | "Butter. Contains: milk and lupin."
  warning        | "It may contain" | ""          | "Peanut"   | "May contain: peanut."
}

type Exit = tab | back_tab | title | close | tap_close | cell | tap_cell | sheet | tap_plan | drag

// Each way out also has to do its own job, though recording a name rearranges the page.
fn leave_by(tab: BrowserTab, exit: Exit) {
  close = css(".inspector [aria-label^=Close]")
  match exit {
    :tab => tab.press("tab")
    :back_tab => tab.press("shift+tab")
    :title => tab.click(css("h1"))
    :close => tab.click(close)
    :tap_close => tab.tap(close)
    :cell => tab.click("Croissant, soy")
    :tap_cell => tab.tap("Croissant, soy")
    :sheet => tab.click("Review sheet")
    :tap_plan => tap_square(tab, "B11")
    :drag => drag(tab, "B11", "B10")
  }

  match exit {
    :close | :tap_close => expect tab.count(css(".multi-select")) == 0
    :cell | :tap_cell => expect tab.is_visible("Croissant and soy")
    :tap_plan => expect tab.value("Station name") == "Egg whisk"
    :drag => expect corner_of(tab, "Egg whisk") == "B10"
    else => {}
  }
}

fn start_afresh(tab: BrowserTab, field: TriedField) {
  store_text(tab, none)
  tab.reload()
  if field == :recipe { tab.click("Sourdough loaf") } else { open_ingredient(tab, "Butter") }
}

test "however she leaves a list's field, an exact name is saved and other text is cleared" {
  set_time_limit(300s)
  field = each(TriedField.all)
  var rng = random.new(Int(field))
  tab = open_on(:laptop)
  others: List<Text> = [field.fresh[..3], "{field.fresh}s", " ", field.listed]
  for exit in Exit.all {
    for text in [" {field.fresh.upper_ascii()} ", one_of(edit rng, others)] {
      start_afresh(tab, field)
      tab.type(field.label, text)
      leave_by(tab, exit)
      is_exact = text.trim() == field.fresh.upper_ascii()
      is_refused = not (is_exact or text.is_blank() or text == field.listed)
      notices = if is_refused { "“{text}” wasn't added. Pick a name from the list. ×" } else { "" }
      expect (exit, tab.texts(css(".toast")).join("")) == (exit, notices)
      if tab.count(css("input[aria-label='{field.label}']")) > 0 {
        expect (exit, tab.value(field.label)) == (exit, "")
      }

      sheet = if exit == :sheet { last_sheet(tab) } else { download_sheet(tab) }
      expect (exit, text, sheet.contains(field.noted)) == (exit, text, is_exact)
      expect (exit, text, affected(tab).is_empty()) == (exit, text, not is_exact)
    }
  }
}

test "going from one list's field to the other records the first, and lets her type on" {
  // In a shorter window, the choices open upward and cover the other field.
  tab = open_tab("/")
  tab.resize(1280, 1200)
  open_ingredient(tab, "Butter")
  tab.type(may_contain, "Peanut")
  tab.click("It contains")
  expect tab.is_focused("It contains") and missing(tab) == 6
  for key in ["s", "o", "y", "tab"] { tab.press(key) }
  expect tab.is_focused(may_contain) and tab.count(css(".toast")) == 0
  expect chips(tab) == ["Milk", "Soy", "Peanut"]
}

test "removing a chip isn't leaving the field, and Enter still takes the first match" {
  tab = type_for_sourdough("Tah")
  tab.click("Remove: Salt")
  expect tab.value("Recipe") == "Tah" and tab.count(css(".toast")) == 0
  tab.press("enter")
  expect chips(tab) == ["Wheat flour", "Tahini"]
}

test "text that's typed for a product goes with it, if another tab removes that product" {
  tab = type_for_sourdough("Tahini")
  bakery = example.fennel_street()
  load(tab, bakery.after(:remove_product(example.sourdough_loaf)), bakery)
  load(tab, bakery, bakery)
  tab.click("Egg whisk")
  expect affected(tab) == [] and tab.is_disabled("Undo")
}
