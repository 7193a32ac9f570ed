import test_tabs { BrowserTab, css, open_tab, role }
import ../driver { add_ingredient, affected, missing, signs }

with test_tabs

fn chips(tab: BrowserTab) -> List<Text> {
  tab.texts(css(".chip")).map(chip => chip.replace(" ×", ""))
}

fn enter(tab: BrowserTab, field: Str, text: Str) {
  tab.type(field, text)
  tab.press("enter")
}

// Leaves the sourdough's panel open.
fn open_with_two_milks() -> BrowserTab {
  tab = open_tab("/")
  add_ingredient(tab, "Almond milk", contains: ["Almond"])
  add_ingredient(tab, "Milk", contains: ["Milk"])
  tab.click("Sourdough loaf")
  tab
}

test "Enter takes Milk and not Almond milk, and adds nothing a second time" {
  set_time_limit(120s)
  tab = open_with_two_milks()
  enter(tab, "Recipe", " milk ")
  expect signs(tab, "Sourdough loaf") == "R . . E R! . ."
  expect affected(tab) == ["Sourdough loaf", "Sesame bagel"] and missing(tab) == 5
  enter(tab, "Recipe", "Milk")
  expect chips(tab) == ["Wheat flour", "Salt", "Milk"] and tab.value("Recipe") == ""
  tab.click("Undo")
  expect chips(tab) == ["Wheat flour", "Salt"]
}

test "a click or the arrows take another choice than the exact name, and just that one" {
  set_time_limit(120s)
  (has_milk, is_clicked) = (each(false, true), each(false, true))
  tab = open_with_two_milks()
  if has_milk { enter(tab, "Recipe", "Milk") }
  before = chips(tab)
  tab.type("Recipe", "Milk")
  if is_clicked {
    tab.click(role(:option, "Almond milk"))
  } else {
    for key in ["down", "enter"] { tab.press(key) }
  }

  tab.click(css("h1"))
  expect chips(tab) == before + ["Almond milk"]
}
