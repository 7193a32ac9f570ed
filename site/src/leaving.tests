// What becomes of text that's typed in a list's field, when she doesn't pick a choice.
import random
import test_tabs { BrowserTab, css, open_tab }
import ./driver {
  affected, corner_of, download_sheet, drag, last_sheet, load, missing, notice, open_ingredient,
  open_on, sheet_lines, sign, signs, store_text, tap_square,
}
import ./rules/example
import ./rules/fixtures { one_of }

with test_tabs

const may_contain = "It may contain"

fn type_for_butter(text: Str) -> BrowserTab {
  tab = open_tab("/")
  open_ingredient(tab, "Butter")
  tab.type(may_contain, text)
  tab
}

fn type_for_sourdough(text: Str) -> BrowserTab {
  tab = open_tab("/")
  tab.click("Sourdough loaf")
  tab.type("Recipe", text)
  tab
}

test "Tab records Peanut as Butter's warning, in one step" {
  tab = type_for_butter("Peanut")
  tab.press("tab")
  expect affected(tab) == ["Croissant", "Frangipane tart", "Hazelnut torte"] and missing(tab) == 6
  expect tab.value(may_contain) == "" and tab.is_focused("It's a powder")
  expect sheet_lines(tab)
    .any(line => line.ends_with("Butter. Contains: milk. May contain: peanut."))
  tab.click("Undo")
  expect affected(tab) == [] and missing(tab) == 3 and tab.is_disabled("Undo")
}

test "a click on the title records Tahini in the sourdough" {
  tab = type_for_sourdough("Tahini")
  tab.click(css("h1"))
  expect signs(tab, "Sourdough loaf") == "R . . R! . . ."
  expect affected(tab) == ["Sourdough loaf"] and missing(tab) == 4
}

test "a click on another product records the name for the one that she was typing in" {
  tab = type_for_sourdough("Tahini")
  tab.click("Meringue")
  expect sign(tab, "Sourdough loaf, sesame") == "R!"
  expect affected(tab) == ["Sourdough loaf"] and missing(tab) == 4
  expect tab.value("Product name") == "Meringue" and tab.value("Recipe") == ""
  expect tab.texts(css(".chip")) == ["Eggs ×", "Sugar ×", "Vanilla ×"]
}

test "closing the panel moves a typed allergen from one list to the other, in one step" {
  set_time_limit(120s)
  tab = type_for_butter("milk")
  tab.click("Close the ingredient")
  products: List<Text> = ["Croissant", "Frangipane tart", "Hazelnut torte", "Meringue"]
  expect sheet_lines(tab).has("- Butter. Contains: none entered. May contain: milk.")
  expect products.map(product => sign(tab, "{product}, milk")) == ["S", "S", "S", ".?"]
  expect affected(tab) == products and missing(tab) == 3
  tab.click("Undo")
  expect sheet_lines(tab).has("- Butter. Contains: milk. May contain: none entered.")
  expect products.map(product => sign(tab, "{product}, milk")) == ["R", "R", "R", "E"]
  expect affected(tab) == [] and tab.is_disabled("Undo")
}

test "Tab or Enter clears text that names nothing, and says so" {
  tab = type_for_butter("peanuts")
  key = each("tab", "enter")
  tab.press(key)
  expect tab.value(may_contain) == "" and affected(tab) == []
  expect tab.is_focused(may_contain) == (key == "enter")
  expect notice(tab) == "“peanuts” wasn't added. Pick a name from the list."
}

test "Escape clears the text and records nothing, and only the next one closes the panel" {
  tab = type_for_butter(each("Peanut", "peanuts"))
  tab.press("escape")
  expect tab.value(may_contain) == "" and tab.is_focused(may_contain)
  tab.press("escape")
  expect tab.is_visible("Your pantry")
  expect affected(tab) == [] and tab.is_disabled("Undo") and tab.count(css(".toast")) == 0
}

test "part of a name is refused by Tab, and completed by Enter" {
  tab = type_for_sourdough("Tah")
  tab.press("tab")
  expect tab.value("Recipe") == "" and tab.is_disabled("Undo")
  expect notice(tab) == "“Tah” wasn't added. Pick a name from the list."
  tab.type("Recipe", "Tah")
  tab.press("enter")
  expect signs(tab, "Sourdough loaf") == "R . . R! . . ." and tab.count(css(".toast")) == 0
}

// `fresh` is a name that the list lacks, and `noted` is how the sheet shows that it was added.
table Field | label: Str       | listed: Str | fresh: Str | noted: Str {
  recipe    | "Recipe"         | "Salt"      | "Tahini"   | "Tahini. Contains: sesame."
  contains  | "It contains"    | "Milk"      | "Lupin"    | "Butter. Contains: milk and lupin."
  warning   | "It may contain" | ""          | "Peanut"   | "May contain: peanut."
}

type Exit = tab | back_tab | title | close | tap_close | cell | tap_cell | sheet | tap_plan | drag

// Each way out also has to do its own job, though recording a name rearranges the page.
fn leave_by(tab: BrowserTab, exit: Exit) {
  close = css(".inspector [aria-label^=Close]")
  match exit {
    :tab => tab.press("tab")
    :back_tab => tab.press("shift+tab")
    :title => tab.click(css("h1"))
    :close => tab.click(close)
    :tap_close => tab.tap(close)
    :cell => tab.click("Croissant, soy")
    :tap_cell => tab.tap("Croissant, soy")
    :sheet => tab.click("Review sheet")
    :tap_plan => tap_square(tab, "B11")
    :drag => drag(tab, "B11", "B10")
  }

  match exit {
    :close | :tap_close => expect tab.count(css(".multi-select")) == 0
    :cell | :tap_cell => expect tab.is_visible("Croissant and soy")
    :tap_plan => expect tab.value("Station name") == "Egg whisk"
    :drag => expect corner_of(tab, "Egg whisk") == "B10"
    else => {}
  }
}

fn start_afresh(tab: BrowserTab, field: Field) {
  store_text(tab, none)
  tab.reload()
  if field == :recipe { tab.click("Sourdough loaf") } else { open_ingredient(tab, "Butter") }
}

test "however she leaves a list's field, an exact name is saved and other text is cleared" {
  set_time_limit(300s)
  field = each(Field.all)
  var rng = random.new(Int(field))
  tab = open_on(:laptop)
  others: List<Text> = [field.fresh[..3], "{field.fresh}s", " ", field.listed]
  for exit in Exit.all {
    for text in [" {field.fresh.upper_ascii()} ", one_of(edit rng, others)] {
      start_afresh(tab, field)
      tab.type(field.label, text)
      leave_by(tab, exit)
      is_exact = text.trim() == field.fresh.upper_ascii()
      is_refused = not (is_exact or text.is_blank() or text == field.listed)
      notices = if is_refused { "“{text}” wasn't added. Pick a name from the list. ×" } else { "" }
      expect (exit, tab.texts(css(".toast")).join("")) == (exit, notices)
      if tab.count(css("input[aria-label='{field.label}']")) > 0 {
        expect (exit, tab.value(field.label)) == (exit, "")
      }

      sheet = if exit == :sheet { last_sheet(tab) } else { download_sheet(tab) }
      expect (exit, text, sheet.contains(field.noted)) == (exit, text, is_exact)
      expect (exit, text, affected(tab).is_empty()) == (exit, text, not is_exact)
    }
  }
}

test "going from one list's field to the other records the first, and lets her type on" {
  // In a shorter window, the choices open upward and cover the other field.
  tab = open_tab("/")
  tab.resize(1280, 1200)
  open_ingredient(tab, "Butter")
  tab.type(may_contain, "Peanut")
  tab.click("It contains")
  expect tab.is_focused("It contains") and missing(tab) == 6
  for key in ["s", "o", "y", "tab"] { tab.press(key) }
  expect tab.is_focused(may_contain) and tab.count(css(".toast")) == 0
  expect tab.texts(css(".chip")) == ["Milk ×", "Soy ×", "Peanut ×"]
}

test "removing a chip isn't leaving the field, and Enter still takes the first match" {
  tab = type_for_sourdough("Tah")
  tab.click("Remove: Salt")
  expect tab.value("Recipe") == "Tah" and tab.count(css(".toast")) == 0
  tab.press("enter")
  expect tab.texts(css(".chip")) == ["Wheat flour ×", "Tahini ×"]
}

test "text that's typed for a product goes with it, if another tab removes that product" {
  tab = type_for_sourdough("Tahini")
  bakery = example.fennel_street()
  load(tab, bakery.after(:remove_product(example.sourdough_loaf)), bakery)
  load(tab, bakery, bakery)
  tab.click("Egg whisk")
  expect affected(tab) == [] and tab.is_disabled("Undo")
}
