// What becomes of text that's typed in a list's field, when she doesn't pick a choice.
import test_tabs { BrowserTab, css, open_tab }
import ./driver { affected, missing, notice, open_ingredient, sheet_lines, signs }

with test_tabs

const may_contain = "It may contain"

fn type_for_butter(text: Str) -> BrowserTab {
  tab = open_tab("/")
  open_ingredient(tab, "Butter")
  tab.type(may_contain, text)
  tab
}

fn type_for_sourdough(text: Str) -> BrowserTab {
  tab = open_tab("/")
  tab.click("Sourdough loaf")
  tab.type("Recipe", text)
  tab
}

test "Tab records Peanut as Butter's warning, in one step" {
  tab = type_for_butter("Peanut")
  tab.press("tab")
  expect affected(tab) == ["Croissant", "Frangipane tart", "Hazelnut torte"] and missing(tab) == 6
  expect tab.value(may_contain) == "" and tab.is_focused("It's a powder")
  expect sheet_lines(tab)
    .any(line => line.ends_with("Butter. Contains: milk. May contain: peanut."))
  tab.click("Undo")
  expect affected(tab) == [] and missing(tab) == 3 and tab.is_disabled("Undo")
}

test "a click on the title records Tahini in the sourdough" {
  tab = type_for_sourdough("Tahini")
  tab.click(css("h1"))
  expect signs(tab, "Sourdough loaf") == "R . . R! . . ."
  expect affected(tab) == ["Sourdough loaf"] and missing(tab) == 4
}

test "Tab or Enter clears text that names nothing, and says so" {
  tab = type_for_butter("peanuts")
  key = each("tab", "enter")
  tab.press(key)
  expect tab.value(may_contain) == "" and affected(tab) == []
  expect tab.is_focused(may_contain) == (key == "enter")
  expect notice(tab) == "“peanuts” wasn't added. Pick a name from the list."
}

test "Escape clears the text and records nothing, and only the next one closes the panel" {
  tab = type_for_butter(each("Peanut", "peanuts"))
  tab.press("escape")
  expect tab.value(may_contain) == "" and tab.is_focused(may_contain)
  tab.press("escape")
  expect tab.is_visible("Your pantry")
  expect affected(tab) == [] and tab.is_disabled("Undo") and tab.count(css(".toast")) == 0
}

test "part of a name is refused by Tab, and completed by Enter" {
  tab = type_for_sourdough("Tah")
  tab.press("tab")
  expect tab.value("Recipe") == "" and tab.is_disabled("Undo")
  expect notice(tab) == "“Tah” wasn't added. Pick a name from the list."
  tab.type("Recipe", "Tah")
  tab.press("enter")
  expect signs(tab, "Sourdough loaf") == "R . . R! . . ." and tab.count(css(".toast")) == 0
}
