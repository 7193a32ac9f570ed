import test_tabs { css, open_tab }

with test_tabs

test "a dust mark lights the squares that cross the zone" {
  tab = open_tab("/")
  tab.click("Croissant, almond")
  expect tab.texts(css(".cause"))
    == ["Crosses the dust from Almond grinder at G7–P7, between Pastry bench and Deck oven"]
  expect tab.attribute(css(".lit-stretch"), "d") == "M260 260L620 260"
  expect tab.count(css(".station.lit")) == 0 and tab.count(css(".zone:not(.faded)")) == 1
  expect tab.has_text(css(".set-aside"), "at Flour sieve, Pastry bench and Packing table,")
  tab.click("Croissant, almond")
  expect tab.count(css(".lit-stretch, .faded, #trace")) == 0
}

test "all of a mark's causes light up, until one is singled out" {
  tab = open_tab("/")
  tab.click("Hazelnut torte, almond")
  expect tab.texts(css(".cause")) == [
    "Stops at Cake bench, in the dust from Almond grinder",
    "Crosses the dust from Almond grinder at H14–J14, between Cake mixer and Cake bench",
    "Crosses the dust from Almond grinder at J14–O14, between Cake bench and Cake oven",
    "Shares Cake bench with Frangipane tart",
    "Shares Cake rack with Frangipane tart",
  ]
  expect tab.texts(css(".station.lit")) == ["Cake bench", "Cake rack"]
  expect tab.count(css(".lit-stretch")) == 2
  tab.click("Shares Cake rack with Frangipane tart")
  expect tab.texts(css(".station.lit")) == ["Cake rack"] and tab.count(css(".lit-stretch")) == 0
  tab.click("Hazelnut torte, wheat")
  expect tab.texts(css(".station.lit")) == ["Cake bench", "Cake rack"]
}

test "an ingredient is named, and an empty cell isn't called safe" {
  tab = open_tab("/")
  tab.click("Sesame bagel, sesame")
  expect tab.texts(css(".finding"))
    == ["It's in the recipe, as sesame seeds. No move can change that."]
  tab.click("Sesame bagel, soy")
  expect tab.texts(css(".finding"))
    == ["No contact is traced under your assumptions. That doesn't rule it out."]
}

test "the finding says whether contact comes on top of the recipe, and how many causes it has" {
  tab = open_tab("/")
  tab.click("Sourdough loaf, wheat")
  expect tab.texts(css(".finding")) == [
    "It's in the recipe, as wheat flour. No move can change that. It could also arrive by contact:",
  ]
  causes = tab.texts(css(".cause"))
  expect causes.size == 11 and causes[0] == "Stops at Flour sieve, which raises the dust"
  tab.click("Croissant, almond")
  expect tab.texts(css(".finding")) == ["Contact is possible. Its one cause is lit on the plan."]
  tab.click("Frangipane tart, soy")
  expect tab.texts(css(".finding"))
    == ["Contact is possible. The mark stays until the last of its 2 causes is gone."]
}
