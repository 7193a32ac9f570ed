import test_tabs { BrowserTab, css, open_tab, role }
import ../driver { corner_of, drag, miss_a_save, signs, store_text, stored_text }
import ../rules/fixtures

with test_tabs

test "the plan is still there after a reload" {
  tab = open_tab("/")
  drag(tab, "K9", "K5")
  tab.reload()
  expect corner_of(tab, "Almond grinder") == "K5" and signs(tab, "Meringue") == "E! .? . . E R ."
}

test "two tabs keep each other's work, even in the middle of a drag" {
  set_time_limit(120s)
  (first, second) = (open_tab("/"), open_tab("/"))
  drag(first, "K9", "K5")
  driver.carry(first, "K5", "A9")
  second.press_in("Egg whisk", "up")
  first.pointer_up()
  for tab in [first, second] {
    expect corner_of(tab, "Almond grinder") == "K5" and corner_of(tab, "Egg whisk") == "B10"
  }

  expect first.is_disabled("Undo")
}

test "two tabs share a pantry, and one lets go of an ingredient that the other removes" {
  set_time_limit(120s)
  (first, second) = (open_tab("/"), open_tab("/"))
  driver.add_ingredient(first, "Walnut pieces", contains: ["Walnut"])
  first.type("Ingredient name", "Walnut halves")
  expect driver.columns_after_soy(second) == ["Walnut"]
  driver.open_ingredient(second, "Walnut pieces")
  second.click("Remove")
  first.click("Close the pantry")
  expect driver.columns_after_soy(first) == [] and first.is_disabled("Undo")
}

test "a tab that slept through another's save doesn't remove an ingredient that's now in use" {
  tab = open_tab("/")
  drag(tab, "K9", "K5")
  driver.open_ingredient(tab, "Tahini")
  miss_a_save(tab, example.meringue, :tahini)
  tab.click("Remove")
  expect driver.notice(tab) == caught_up
  tab.click("Remove")
  expect driver.notice(tab) == "Tahini can't be removed. It's used in Meringue."
}

// This isn't among `ways_to_save`, since a field of chips announces a removal by itself.
test "a tab that slept through another's save leaves an ingredient's lists as they were" {
  tab = open_tab("/")
  drag(tab, "K9", "K5")
  driver.open_ingredient(tab, "Tahini")
  miss_a_save(tab, example.meringue, :tahini)
  tab.click("Remove: Sesame")
  expect driver.notice(tab) == caught_up and driver.sign(tab, "Meringue, sesame") == "R!"
  tab.click("Remove: Sesame")
  expect driver.sign(tab, "Meringue, sesame") == "."
}

// Nor are these, since the example has no column that can be hidden.
test "a tab that slept through another's save doesn't erase it by hiding or showing a column" {
  set_time_limit(120s)
  tab = open_tab("/")
  driver.add_ingredient(tab, "Nut mix", contains: ["Walnut", "Pecan"])
  for target in ["Columns", "Walnut"] { tab.click(target) }
  button = each("Pecan", "Walnut", "Show all")
  if button == "Show all" { tab.press("escape") }
  miss_a_save(tab, example.meringue, :tahini)
  tab.click(button)
  expect tab.is_visible(caught_up) and tab.is_visible("Hidden: walnut.")
  tab.click(button)
  expect not tab.is_visible("Hidden: walnut.") and driver.sign(tab, "Meringue, sesame") == "R!"
}

test "a tab that slept through another's save doesn't take an ingredient back out" {
  set_time_limit(120s)
  tab = open_tab("/")
  drag(tab, "K9", "K5")
  miss_a_save(tab, example.meringue, :tahini)
  match each("drag", "arrow key", "Undo", "Make this the baseline", "Put the floor back") {
    "drag" => drag(tab, "K5", "L5")
    "arrow key" => tab.press_in("Almond grinder", "right")
    button => tab.click(button)
  }

  expect signs(tab, "Meringue") == "E! .? . R! E R ." and corner_of(tab, "Almond grinder") == "K5"
  expect tab.is_visible(caught_up) and tab.is_disabled("Undo") and tab.is_disabled("Redo")
  drag(tab, "K5", "L5")
  tab.reload()
  expect signs(tab, "Meringue") == "E! .? . R! E R ." and corner_of(tab, "Almond grinder") == "L5"
}

test "work goes on while the browser's storage is full, and is saved once there's room" {
  tab = open_tab("/")
  drag(tab, "K9", "K5")
  tab.set_storage_full(true)
  for target in ["Add", "Mixer", "Add", "Sieve"] { tab.click(target) }
  expect tab.count(css(".station")) == 16 and not tab.is_visible(caught_up)
  tab.set_storage_full(false)
  drag(tab, "K5", "L5")
  tab.reload()
  expect tab.count(css(".station")) == 16 and corner_of(tab, "Almond grinder") == "L5"
}

test "a saved plan that breaks the rules is refused, and the page says so" {
  set_time_limit(120s)
  tab = open_tab("/")
  drag(tab, "K9", "K5")
  text = stored_text(tab) else ""
  (part, damaged) = each(
    (`"x":10,"y":4`, `"x":10,"y":1`),
    (`"recipe":[0,`, `"recipe":[99,`),
    (`"is_powder":true`, `"is_powder":false`),
    (`"may_contain":[]`, `"may_contain":["wheat"]`),
  )
  store_text(tab, text.replace(part, damaged))
  tab.reload()
  expect tab.has_text(role(:alert), "couldn't be read") and corner_of(tab, "Almond grinder") == "K9"
}

// A test can't kill the browser. Of its storage, only this area is on disk a moment after a save.
test "a change is saved where it outlasts a crash" {
  tab = open_tab("/")
  drag(tab, "K9", "K5")
  expect (tab.stored(:unsent, "bakery") else "").contains(`"x":10,"y":4`)
}

// The page saved this before it had a pantry. The sourdough has spelt, and the grinder is at K12.
const before_the_pantry: Str = embed "before_the_pantry.json"

test "a plan from before the pantry has the same ingredients, dust and baseline" {
  var expected = first_visit()
  expected.bakery.apply(:set_recipe(example.sourdough_loaf, ingredients.ids([
    :flour, :salt, :spelt,
  ])))
  fixtures.move(edit expected.bakery, example.almond_grinder, fixtures.at(10, 11))
  expect json.decode_saved<Saved>(before_the_pantry) == expected
}

test "a plan from before the pantry opens with the same marks, and Wheat flour's dust" {
  tab = open_tab("/")
  store_text(tab, before_the_pantry)
  tab.reload()
  expect tab.texts(css(".totals .badge")) == ["1 label affected", "2 marks missing from labels"]
  expect tab.texts(css(".affected b")) == ["Croissant"]
  expect tab.texts(css(".dust-left-out button")) == [
    "Flour sieve (ground almonds)",
    "Pastry bench (ground almonds)",
    "Almond grinder (wheat flour)",
    "Cake bench (wheat flour, ground almonds and ground hazelnuts)",
  ]
  tab.click("Flour sieve")
  expect tab.texts(css(".powder[aria-pressed=true]")) == ["Wheat flour"]
}

test "a plan that an earlier version saved is taken up, and never replaces a later one" {
  older = before_the_pantry.replace("Egg whisk", "Big whisk")
  tab = open_tab("/")
  tab.store(:local, "bakery", older[1..])
  tab.reload()
  expect tab.has_text(role(:alert), "couldn't be read")

  tab.store(:local, "bakery", older)
  tab.reload()
  drag(tab, "K12", "K5")
  tab.reload()
  expect corner_of(tab, "Big whisk") == "B11" and corner_of(tab, "Almond grinder") == "K5"

  tab.store(:unsent, "bakery", "damaged")
  tab.reload()
  expect tab.has_text(role(:alert), "the example bakery") and corner_of(tab, "Egg whisk") == "B11"
}

// A new button that saves something belongs here, after the clicks that lead to it.
const ways_to_save: List<List<Text>> = [
  ["Add", "Mixer"],
  ["Add", "New product"],
  ["Pastry rack", "Turn"],
  ["Ground almonds"],
  ["Cleaned between products"],
  ["Remove"],
  ["Croissant, almond", "May contain"],
  ["Meringue", "Remove step 1, Egg whisk"],
  ["Draw a new route", "Egg whisk", "Cake oven", "Finish route"],
  ["Remove"],
  ["Pantry", "Edit Tahini", "It's a powder"],
  ["Remove"],
  ["Put the floor back"],
  ["Make this the baseline"],
  ["Croissant", "Draw a new route", "Cake oven", "Start over", "Replace my plan"],
]

fn panels(tab: BrowserTab) -> List<Text> { tab.texts(css("section")) }

test "a change that isn't saved leaves the page as it was, says only that, and works next time" {
  set_time_limit(300s)
  tab = open_tab("/")
  drag(tab, "K9", "K5")
  for clicks in ways_to_save {
    for target in clicks[..clicks.size - 1] { tab.click(target) }

    // This save changes nothing that the panels show.
    miss_a_save(tab, example.frangipane_tart, :salt, in_baseline: true)
    (before, stored) = (panels(tab), stored_text(tab))
    button = clicks[clicks.size - 1]
    tab.click(button)
    expect (button, panels(tab)) == (button, before) and stored_text(tab) == stored
    expect tab.is_visible(caught_up) and tab.count("Dismiss") == 1
    tab.click("Dismiss")

    // A menu or a dialog has to be opened again.
    if not tab.is_visible(button) { tab.click(clicks[clicks.size - 2]) }
    tab.click(button)
    expect stored_text(tab) != stored and not tab.is_visible(caught_up)
    if button == "Remove" { tab.click("Dismiss") }
  }
}

test "if even the first save fails, the change still shows and the page says so" {
  tab = open_tab("/")
  tab.set_storage_full(true)
  drag(tab, "K9", "K5")
  drag(tab, "K5", "L5")
  expect corner_of(tab, "Almond grinder") == "L5"
    and tab.has_text(role(:alert), "couldn't be saved")
}
