import random
import test_tabs { BrowserTab, css, open_tab, role }
import unicode
import ../driver { add_ingredient, affected, load, missing, signs }
import ../rules/example
import ../rules/fixtures { one_of }
import ../rules/ingredients { Ingredient, IngredientId }
import ../rules/names { Name }

with test_tabs

fn chips(tab: BrowserTab) -> List<Text> {
  tab.texts(css(".chip")).map(chip => chip.replace(" ×", ""))
}

fn enter(tab: BrowserTab, field: Str, text: Str) {
  tab.type(field, text)
  tab.press("enter")
}

// Leaves the sourdough's panel open.
fn open_with_two_milks() -> BrowserTab {
  tab = open_tab("/")
  add_ingredient(tab, "Almond milk", contains: ["Almond"])
  add_ingredient(tab, "Milk", contains: ["Milk"])
  tab.click("Sourdough loaf")
  tab
}

test "Enter takes Milk and not Almond milk, and adds nothing a second time" {
  set_time_limit(120s)
  tab = open_with_two_milks()
  enter(tab, "Recipe", " milk ")
  expect signs(tab, "Sourdough loaf") == "R . . E R! . ."
  expect affected(tab) == ["Sourdough loaf", "Sesame bagel"] and missing(tab) == 5
  enter(tab, "Recipe", "Milk")
  expect chips(tab) == ["Wheat flour", "Salt", "Milk"] and tab.value("Recipe") == ""
  tab.click("Undo")
  expect chips(tab) == ["Wheat flour", "Salt"]
}

test "a click or the arrows take another choice than the exact name, and just that one" {
  set_time_limit(120s)
  (has_milk, is_clicked) = (each(false, true), each(false, true))
  tab = open_with_two_milks()
  if has_milk { enter(tab, "Recipe", "Milk") }
  before = chips(tab)
  tab.type("Recipe", "Milk")
  if is_clicked {
    tab.click(role(:option, "Almond milk"))
  } else {
    for key in ["down", "enter"] { tab.press(key) }
  }

  tab.click(css("h1"))
  expect chips(tab) == before + ["Almond milk"]
}

test "however the pantry is ordered, a name that's typed in full adds itself and nothing else" {
  set_time_limit(120s)
  var rng = random.new(each(1, 2))
  var nested: List<Name> = ["Oat", "Goat", "Oat cream", "Oats", "Crème", "Crème fraîche", "Flour"]
  rng.shuffle(edit nested)
  var bakery = example.fennel_street()
  for i, name in nested {
    bakery.apply(:put_ingredient(IngredientId(100 + i), Ingredient { name }, copy bakery))
  }

  tab = open_tab("/")
  load(tab, bakery, bakery)
  tab.click("Sourdough loaf")
  var expected = chips(tab)
  var typed = nested + nested + ["Cream", "Salt"]
  rng.shuffle(edit typed)
  for name in typed {
    spellings: List<Text> = [name, " {name.lower_ascii()} ", unicode.upper(name)]
    enter(tab, "Recipe", one_of(edit rng, spellings))
    if not expected.has(name) { expected.push(name) }
    expect chips(tab) == expected
  }
}

test "with no exact name, Enter takes the first match that isn't in the recipe" {
  tab = open_tab("/")
  tab.click("Sourdough loaf")
  for text in ["ground", "flour"] { enter(tab, "Recipe", text) }
  expect chips(tab) == ["Wheat flour", "Salt", "Ground almonds", "Spelt flour"]
}
