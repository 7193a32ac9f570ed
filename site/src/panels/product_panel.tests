import test_tabs { css, open_tab, role }
import ../driver { signs }
import ../rules/columns
import ../rules/ingredients { Staple }

with test_tabs

test "a route that skips a shared rack loses the contact from it" {
  tab = open_tab("/")
  tab.click("Meringue")
  expect tab.texts(css(".step")) == ["Egg whisk", "Cake oven", "Pastry rack", "Packing table"]
  expect tab.texts(css(".wording")) == ["Contains egg. May contain almond and milk."]
  tab.click("Remove step 3, Pastry rack")
  expect signs(tab, "Meringue") == ". D . . .? R ."
}

test "steps can be put in another order" {
  tab = open_tab("/")
  tab.click("Meringue")
  tab.press_in(css(".steps li:first-child button:not([aria-label^=Remove])"), "space")
  tab.press("right")
  tab.press("space")
  tab.reload()
  tab.click("Meringue")
  expect tab.texts(css(".step")) == ["Cake oven", "Egg whisk", "Pastry rack", "Packing table"]
}

test "a new ingredient reaches the products that share equipment with it" {
  tab = open_tab("/")
  tab.click("Sesame bagel")
  tab.type("Recipe", "butt")
  tab.click(role(:option, "Butter"))
  expect signs(tab, "Sesame bagel") == "R . . R R! . ."
  expect tab.texts(css(".affected li")) == [
    "Sourdough loaf Milk contact is now possible, and the label says nothing.",
    "Sesame bagel Milk is now in the recipe, and the label says nothing.",
  ]
}

test "each ingredient that can be picked marks its own allergen, and no other" {
  set_time_limit(120s)
  tab = open_tab("/")
  tab.click("Add")
  tab.click("New product")
  for ingredient in Staple.all {
    tab.type("Recipe", ingredient.label)
    tab.click(role(:option, ingredient.label))
    expected = columns.first_seven.map(allergen => {
      if ingredients.sources(allergen).has(ingredient.label) { "R!" } else { "." }
    })

    expect signs(tab, "Product 1") == expected.join(" ")
    tab.click("Undo")
  }
}

test "a product can be removed while its mark is open" {
  tab = open_tab("/")
  tab.click("Croissant")
  tab.click("Sesame bagel, wheat")
  expect tab.value("Product name") == "Sesame bagel"
  tab.click("Remove")
  expect signs(tab, "Sourdough loaf") == "R . . .? . . ." and tab.count(css("#trace")) == 0
}

test "a new product says that it has no route" {
  tab = open_tab("/")
  tab.click("Add")
  tab.click("New product")
  tab.type("Product name", "Scone")
  tab.press("enter")
  expect tab.texts(css(".product")).last() == "Scone No route"
}

test "a new product isn't compared with one that was removed" {
  tab = open_tab("/")
  for target in ["Meringue", "Remove", "Add", "New product"] { tab.click(target) }
  expect tab.texts(css(".totals .badge"))[0] == "0 labels affected"
}
