import test_tabs { BrowserTab, css, open_tab }
import ../driver { click_squares, miss_a_save, signs, stored_text }
import ../rules/example

with test_tabs

fn start_drawing(product: Str) -> BrowserTab {
  tab = open_tab("/")
  tab.click(product)
  tab.click("Draw a new route")
  tab
}

test "a route along the bottom wall trades almond dust for hazelnut, once it's finished" {
  tab = start_drawing("Meringue")
  click_squares(tab, ["B11", "B16", "Q16", "Q15"])
  expect tab.texts(css(".so-far")) == ["Egg whisk → B16 → Q16 → Cake oven"]
  expect tab.texts(css(".met")) == ["Possible contact so far: hazelnut."]
  expect tab.texts(css(".stop")) == ["1", "2"] and tab.count(css(".bend")) == 2
  expect signs(tab, "Meringue") == "E! D . . E R ."
  tab.click("Finish route")
  expect signs(tab, "Meringue") == ". .? D! . .? R ."
}

test "a double click is one step, and one stop isn't a route" {
  tab = start_drawing("Meringue")
  click_squares(tab, ["B11", "C12", "E10"])
  expect tab.texts(css(".so-far")) == ["Egg whisk → E10"] and tab.is_disabled("Finish route")
  tab.press("ctrl+z")
  tab.press_in("Cake rack", "enter")
  expect tab.texts(css(".so-far")) == ["Egg whisk → Cake rack"] and tab.is_enabled("Finish route")
  tab.press("escape")
  expect tab.count(css(".step")) == 4 and tab.is_disabled("Undo")
}

test "a draft loses a station that's undone" {
  tab = open_tab("/")
  for target in ["Add", "Mixer", "Meringue", "Draw a new route", "Mixer 1", "Cake oven", "Undo"] {
    tab.click(target)
  }

  expect tab.texts(css(".so-far")) == ["Cake oven"]
}

test "a draft ends with its product, and doesn't come back with the next" {
  tab = open_tab("/")
  for target in [
    "Add", "New product", "Draw a new route", "Cake oven", "Undo", "Add", "New product",
  ] {
    tab.click(target)
  }

  expect tab.is_visible("It has no route, so no contact can be traced.")
}

test "a route that couldn't be saved is still there to finish" {
  tab = start_drawing("Meringue")
  tab.press_in("Bread rack", "up")
  click_squares(tab, ["B11", "B16", "Q16", "Q15"])
  miss_a_save(tab, example.frangipane_tart, :salt, in_baseline: true)
  tab.click("Finish route")
  expect tab.texts(css(".so-far")) == ["Egg whisk → B16 → Q16 → Cake oven"]
  tab.click("Finish route")
  expect tab.texts(css(".step")) == ["Egg whisk", "B16", "Q16", "Cake oven"]
}

test "Escape closes a mark that was opened while drawing, and keeps the route" {
  tab = start_drawing("Meringue")
  for target in ["Egg whisk", "Cake oven", "Meringue, almond"] { tab.click(target) }
  tab.press("escape")
  expect tab.texts(css(".so-far")) == ["Egg whisk → Cake oven"] and tab.count(css("#trace")) == 0
}

test "the key for Redo doesn't remove a station when a step has been taken back" {
  tab = open_tab("/")
  for target in ["Almond grinder", "Remove", "Undo", "Meringue", "Draw a new route", "Egg whisk"] {
    tab.click(target)
  }

  tab.press("ctrl+z")
  tab.press("ctrl+shift+z")
  expect tab.count(css(".station")) == 14
}

type Gesture = add_step | undo | redo | toggle_mark | escape

test "in any order, each gesture changes just its own part of a draft, and never the plan" {
  set_time_limit(300s)

  // The plan has a change to undo, and another to redo.
  tab = open_tab("/")
  for target in ["Add", "Mixer", "Add", "Oven", "Undo", "Meringue"] { tab.click(target) }
  stored = stored_text(tab)
  var is_open = false, steps = 0, has_mark = false
  for gesture in Gesture.all.flat_map(first => Gesture.all.flat_map(second => [first, second])) {
    if not is_open {
      tab.click("Draw a new route")
      is_open = true
    }

    match gesture {
      :add_step => {
        tab.click(if steps % 2 == 0 { "Egg whisk" } else { "Cake oven" })
        steps += 1
      }
      :undo => {
        tab.press("ctrl+z")
        steps = max(steps - 1, 0)
      }
      :redo => tab.press("ctrl+shift+z")
      :toggle_mark => {
        tab.click("Soy contact is possible, and the label says nothing.")
        has_mark = not has_mark
      }
      :escape => {
        tab.press("escape")
        if has_mark { has_mark = false } else { (is_open, steps) = (false, 0) }
      }
    }

    expect (gesture, stored_text(tab)) == (gesture, stored)
    expect (tab.is_visible("Finish route"), tab.is_visible("Close the mark")) == (is_open, has_mark)
    if is_open { expect tab.count(css(".stop")) == steps }
  }
}

test "the keyboard alone can take a route round the almond dust" {
  tab = open_tab("/")
  for target in ["Meringue", "Draw a new route", "Egg whisk"] { tab.press_in(target, "enter") }
  for square in ["B16", " q16"] {
    tab.type("Or type a square", square)
    tab.press("enter")
  }

  for target in ["Cake oven", "Finish route"] { tab.press_in(target, "enter") }
  expect tab.texts(css(".step")) == ["Egg whisk", "B16", "Q16", "Cake oven"]
  expect signs(tab, "Meringue") == ". .? D! . .? R ."
}

test "typing a square adds the step that a click on it would, in every row and column" {
  set_time_limit(300s)
  squares = List.filled_by(24, x => "{Char(u8(65 + x))}{x % 16 + 1}")
  tab = start_drawing("Meringue")
  click_squares(tab, squares)
  by_pointer = tab.texts(css(".so-far, .met"))
  expect by_pointer[0].starts_with("A1 → Flour sieve → D4")
  for target in ["Cancel", "Draw a new route"] { tab.click(target) }
  for square in squares {
    tab.type("Or type a square", square)
    tab.press("enter")
  }

  expect tab.texts(css(".so-far, .met")) == by_pointer
}

test "a square that isn't on the floor adds no step, and the field says why" {
  tab = start_drawing("Meringue")
  tab.type("Or type a square", "Y3")
  tab.click("Add step")
  expect tab.is_visible("The squares run from A1 to X16.") and tab.is_disabled("Back a step")
  tab.type("Or type a square", "X3")
  tab.click("Add step")
  expect tab.texts(css(".so-far")) == ["X3"] and tab.value("Or type a square") == ""
  expect not tab.is_visible("The squares run from A1 to X16.")
}
