import test_tabs { css, open_tab }
import ../driver { corner_of, drag, missing, sign, signs, tags }

with test_tabs

test "moving the almond grinder lists the labels that it affects" {
  tab = open_tab("/")
  expect tab.texts(css(".totals .badge")) == ["0 labels affected", "3 marks missing from labels"]
  drag(tab, "K9", "K5")
  expect tab.texts(css(".totals .badge")) == ["3 labels affected", "5 marks missing from labels"]
  expect tab.texts(css(".affected li")) == [
    "Sourdough loaf Almond contact is now possible, and the label says nothing.",
    "Sesame bagel Almond contact is now possible, and the label says nothing.",
    "Meringue Almond contact is no longer traced, and the label says “may contain”.",
  ]
  expect tab.texts(css(".standing b")) == ["Croissant", "Frangipane tart", "Meringue"]
  expect tab.texts(css(".tag")).map(tag => tag.lower_ascii()) == ["new", "new", "changed"]
  expect tab.attribute(css(".former"), "y") == "320"

  // The torte is out of the dust, but still shares a bench and a rack with the tart.
  expect signs(tab, "Hazelnut torte") == "E E R . R R R"
}

test "an allergen that leaves the recipe is a new mark, if it can still arrive by contact" {
  tab = open_tab("/")
  cell = "Meringue, egg"
  for target in ["Meringue", "Remove: Eggs", cell] { tab.click(target) }
  expect sign(tab, cell) == "E" and tags(tab, cell) == ["new"] and missing(tab) == 3
  expect tab.texts(css(".cause")) == ["Shares Pastry rack with Croissant"]
  expect tab.texts(css(".affected li"))
    == ["Meringue Egg has left the recipe, but contact is possible, and the label says “contains”."]
}

test "a new baseline settles the changes, and keeps the gaps" {
  tab = open_tab("/")
  drag(tab, "K9", "K5")
  tab.click("Make this the baseline")
  expect tab.texts(css(".totals .badge")) == ["0 labels affected", "5 marks missing from labels"]
  expect tab.count(css(".standing button")) == 5 and tab.count(css(".former")) == 0
  drag(tab, "K5", "L5")
  expect tab.is_visible("The plan has changed, but no mark has come or gone.")
  tab.click("Put the floor back")
  expect corner_of(tab, "Almond grinder") == "K5"
}

test "“May contain” on the label closes a gap for contact, but not for an ingredient" {
  tab = open_tab("/")
  tab.click("Almond contact is possible, and the label says nothing.")
  tab.click("May contain")
  tab.click("Croissant, egg")
  tab.click("May contain")
  expect signs(tab, "Croissant") == "R D . . R R! ." and tab.is_disabled("Put the floor back")
  expect tab.texts(css(".standing li"))[0]
    == "Croissant Egg is in the recipe, and the label says “may contain”."
}

test "putting the floor back keeps her assumptions, and the marks that follow from them" {
  tab = open_tab("/")
  for target in ["Packing table", "Cleaned between products"] { tab.click(target) }
  drag(tab, "K9", "K5")
  tab.click("Put the floor back")
  expect corner_of(tab, "Almond grinder") == "K9"
  expect signs(tab, "Sourdough loaf") == "R E! E! E E! E! E!"
  expect tab.texts(css(".affected b")).has("Sourdough loaf")
  expect tab.is_disabled("Put the floor back")
}

test "a click that saves a typed name still lands, at the foot of a long list" {
  tab = open_tab("/")
  tab.resize(1280, 650)
  for target in ["Packing table", "Cleaned between products", "Make this the baseline"] {
    tab.click(target)
  }

  tab.scroll_by(css("main"), 0.0, 2000.0)
  tab.type("Station name", "Wrapping table")
  tab.click("Ground almonds")
  expect tab.attribute("Ground almonds", "aria-pressed") == "true"
    and tab.is_visible("Wrapping table")
}
