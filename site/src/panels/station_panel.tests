import test_tabs { css, open_tab, role }
import ../driver { corner_of, drag, signs }

with test_tabs

test "a shorter reach clears the croissant's mark, one square short of its route" {
  tab = open_tab("/")
  tab.click("Almond grinder")
  tab.type("Dust reach", "2")
  expect signs(tab, "Croissant") == "R D! . . R R ."
  tab.press_in("Dust reach", "left")
  expect signs(tab, "Croissant") == "R . . . R R ." and tab.texts(css("output")) == ["Reach: 0.5 m"]
  tab.reload()
  expect tab.texts(css("dd"))[2] == "Almond grinder 0.5 m"
}

test "dust and cleaning are hers to assume" {
  tab = open_tab("/")
  tab.click("Open Deck oven")
  expect tab.texts(css(".users")) == ["Used by Sourdough loaf, Sesame bagel and Croissant."]
  tab.click("Cleaned between products")
  tab.click("Ground hazelnuts")
  expect signs(tab, "Sesame bagel") == "R . D! R E! E! ."
  tab.click("Ground hazelnuts")
  expect signs(tab, "Sesame bagel") == "R . . R E! E! ."
}

test "a lit mark outlasts the removal of every station but its last cause" {
  tab = open_tab("/")
  tab.click("Frangipane tart, soy")
  tab.click("Shares Cake bench with Hazelnut torte")
  tab.click("Cake bench")
  tab.click("Remove")
  expect signs(tab, "Frangipane tart") == "R R E . R R E!"
  expect tab.texts(css(".station.lit")) == ["Cake rack"]
  tab.click("Cake rack")
  tab.click("Remove")
  expect signs(tab, "Frangipane tart") == "R R .? . R R ." and tab.count(css(".cause")) == 0
}

test "a new station finds room, and turns only where it fits" {
  tab = open_tab("/")
  tab.click("Add")
  tab.click("Bench")
  expect corner_of(tab, "Bench 1") == "M9" and tab.is_visible("No route stops here.")
  tab.click("Turn")
  expect tab.attribute(css("[aria-label='Bench 1'] .body"), "height") == "154"
  drag(tab, "M9", "I9")
  tab.click("Turn")
  expect tab.is_visible("There's no room to turn it here.")
  for _ in 0..3 { tab.click("Undo") }
  expect tab.count(css(".station")) == 14 and tab.is_visible("Your assumptions")
}

test "a blank name is put back, and a name that's left by clicking elsewhere is kept" {
  tab = open_tab("/")
  tab.click("Egg whisk")
  tab.type("Station name", "  ")
  tab.press("enter")
  expect tab.value("Station name") == "Egg whisk"
  tab.type("Station name", "Big whisk")
  drag(tab, "K9", "K5")
  expect corner_of(tab, "Big whisk") == "B11" and corner_of(tab, "Almond grinder") == "K5"
}

test "Escape abandons a reach that's still being slid" {
  tab = open_tab("/")
  tab.click("Almond grinder")
  tab.point_at("Dust reach", 3.0, 8.0)
  tab.pointer_down()
  expect signs(tab, "Croissant") == "R . . . R R ."
  tab.press("escape")
  tab.pointer_up()
  expect signs(tab, "Croissant") == "R D! . . R R ." and tab.is_disabled("Undo")
}

test "a powder that comes to a bench in a recipe is pointed out, until it's given dust" {
  tab = open_tab("/")
  tab.click("Pastry bench")
  expect tab.texts(css(".left-out"))
    == ["You assume no dust here from the ground almonds in the recipes."]
  tab.click("Ground almonds")
  expect tab.count(css(".left-out")) == 0
}

test "spelt flour is pointed out, until some dust there carries its wheat" {
  tab = open_tab("/")
  tab.click("Meringue")
  tab.type("Recipe", "spelt")
  tab.click(role(:option, "Spelt flour"))
  tab.click("Egg whisk")
  expect tab.texts(css(".left-out"))
    == ["You assume no dust here from the spelt flour in the recipes."]
  tab.click(each("Wheat flour", "Spelt flour"))
  expect tab.count(css(".left-out")) == 0
}
