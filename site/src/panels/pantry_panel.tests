import test_tabs { BrowserTab, css, open_tab }
import ../driver {
  add_ingredient, add_to_recipe, affected, columns_after_soy, missing, notice, open_ingredient,
  pick, sign, tags,
}

with test_tabs

fn listed(tab: BrowserTab) -> List<Text> {
  tab.click("Pantry")
  tab.texts(css("[aria-label='Your pantry'] tbody tr"))
}

test "the pantry lists its seventeen ingredients, and only says what has been entered" {
  tab = open_tab("/")
  rows = listed(tab)
  expect rows.size == 17 and rows[13] == "Salt No allergens entered"
  expect rows[0] == "Wheat flour Powder Contains: wheat. May contain: none entered."
  tab.click("Edit Salt")
  expect tab.texts(css(".inspector :is(p, small)")) == [
    "It's used in Sourdough loaf and Sesame bagel.",
    "No allergens entered. “May contain” is what its supplier says. Putting an allergen on one list takes it off the other.",
  ]
  pick(tab, "It may contain", ["Celery"])
  expect not tab.is_visible("No allergens entered")
  expect listed(tab)[13] == "Salt Contains: none entered. May contain: celery."
}

test "walnut pieces bring a column, which stays until nothing names walnut or has changed" {
  set_time_limit(120s)
  tab = open_tab("/")
  add_ingredient(tab, "Walnut pieces", contains: ["Walnut"])
  expect columns_after_soy(tab) == ["Walnut"] and affected(tab) == [] and missing(tab) == 3
  expect tab.texts(css("[aria-label$=', walnut']")) == List.filled(6, "·")

  add_to_recipe(tab, "Sourdough loaf", "Walnut pieces")
  expect sign(tab, "Sourdough loaf, walnut") == "R!" and sign(tab, "Sesame bagel, walnut") == "E!"
  expect affected(tab) == ["Sourdough loaf", "Sesame bagel"] and missing(tab) == 5
  tab.click("Sesame bagel, walnut")
  expect tab.texts(css(".cause")) == ["Spiral mixer", "Bread bench", "Bread rack"].map(
    stop => "Shares {stop} with Sourdough loaf"
  )
  expect tab.count(css(".station.lit")) == 3

  for target in [
    "Make this the baseline",
    "May contain",
    "Sourdough loaf",
    "Remove: Walnut pieces",
  ] {
    tab.click(target)
  }

  open_ingredient(tab, "Walnut pieces")
  tab.click("Remove")
  expect notice(tab) == "Removed Walnut pieces from the pantry."
  expect columns_after_soy(tab) == ["Walnut"]
  expect tags(tab, "Sourdough loaf, walnut") + tags(tab, "Sesame bagel, walnut")
    == ["changed", "changed"]
  tab.click("Make this the baseline")
  expect columns_after_soy(tab) == ["Walnut"]
  for target in ["Sesame bagel, walnut", "Nothing"] { tab.click(target) }
  expect columns_after_soy(tab) == []
}

test "a name that's blank or taken is refused, for a new ingredient and for an old one" {
  set_time_limit(120s)
  tab = open_tab("/")
  for (name, reason) in [
    (" butter ", "Another ingredient is already called “butter”."),
    ("", "An ingredient needs a name."),
    (" \u{a0}", "An ingredient needs a name."),
  ] {
    add_ingredient(tab, name)
    expect notice(tab) == reason
    tab.click("Edit Cream")
    tab.type("Ingredient name", name)
    tab.press("enter")
    expect notice(tab) == reason and tab.value("Ingredient name") == "Cream"
  }

  expect tab.is_disabled("Undo")
}

test "a new name reaches the recipes and the dust, and affects no label" {
  tab = open_tab("/")
  open_ingredient(tab, "Wheat flour")
  tab.type("Ingredient name", " Flour T55 ")
  tab.click("Croissant, wheat")
  expect tab.has_text(css(".finding"), "It's in the recipe, as Flour T55.") and affected(tab) == []
  tab.click("Close the mark")
  tab.press("escape")
  expect tab.is_visible("Edit Flour T55")
  tab.press("escape")
  expect tab.texts(css("dt"))[0] == "Dust from Flour T55"
}

test "an allergen that's put on one list leaves the other" {
  tab = open_tab("/")
  open_ingredient(tab, "Sesame seeds")
  pick(tab, "It may contain", ["Sesame"])
  expect sign(tab, "Sesame bagel, sesame") == "S" and sign(tab, "Sourdough loaf, sesame") == ".?"
  pick(tab, "It contains", ["Sesame"])
  expect listed(tab)[5] == "Sesame seeds Contains: sesame. May contain: none entered."
}

test "an ingredient isn't removed while it's in use, even by a station that could come back" {
  set_time_limit(120s)
  tab = open_tab("/")
  open_ingredient(tab, "Butter")
  tab.click("Remove")
  expect notice(tab)
    == "Butter can't be removed. It's used in Croissant, Frangipane tart and Hazelnut torte."
  open_ingredient(tab, "Tahini")
  tab.click("Remove")
  expect notice(tab) == "Removed Tahini from the pantry." and tab.is_visible("Your pantry")

  open_ingredient(tab, "Ground hazelnuts")
  tab.click("Remove")
  expect notice(tab)
    == "Ground hazelnuts can't be removed. It's used in Hazelnut torte. Its dust is raised at Cake mixer."
  for target in ["Hazelnut torte", "Remove", "Dismiss", "Cake mixer", "Remove", "Dismiss"] {
    tab.click(target)
  }

  mixer = "Its dust is raised at Cake mixer (which “Put the floor back” would bring back)."
  open_ingredient(tab, "Ground hazelnuts")
  tab.click("Remove")
  expect notice(tab) == "Ground hazelnuts can't be removed. {mixer}"
  tab.click("It's a powder")
  expect notice(tab) == "Ground hazelnuts has to stay a powder. {mixer}"
    and tab.is_checked("It's a powder")

  for target in ["Make this the baseline", "Remove"] { tab.click(target) }
  expect notice(tab) == "Removed Ground hazelnuts from the pantry." and listed(tab).size == 15
}

test "on a phone, the pantry and its last ingredient open in view, below the plan" {
  tab = open_tab("/")
  tab.resize(390, 800)
  for (target, opened) in [("Pantry", "New ingredient"), ("Edit Yeast", "Ingredient name")] {
    tab.click(target)
    (floor, field) = (tab.bounding_box(css("#floor")), tab.bounding_box(opened))
    expect floor.y + floor.height <= field.y <= 800.0 - field.height
  }
}
