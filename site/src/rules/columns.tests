import ./fixtures { loaf, small_bakery, stock }
import ./ingredients { Ingredient }

test "the allergens come in the owner's order" {
  expect Allergen.all.map(allergen => "{allergen.word()}").join(", ")
    == "wheat, almond, hazelnut, sesame, milk, egg, soy, rye, barley, oats, walnut, pecan, cashew, "
      + "pistachio, Brazil nut, macadamia, peanut, lupin, mustard, celery, sulphites, fish, "
      + "crustaceans, molluscs"
  expect Allergen.all.all(allergen => allergen.label.lower_ascii() == allergen.word().lower_ascii())
}

test "a label gives an allergen a column, in its own place, but the baseline's label doesn't" {
  var bakery = small_bakery()
  bakery.apply(:reword(loaf, :fish, :contains))
  bakery.apply(:reword(loaf, :rye, :may_contain))
  expect shown(bakery, []) == always_shown + [Allergen.rye, Allergen.fish]
  expect shown(small_bakery(), matrix.rows(bakery)) == always_shown
}

test "an ingredient that's gone keeps a column only if the baseline has a mark for it" {
  var baseline = small_bakery()
  stock(edit baseline, Ingredient { name: "Stock", contains: [:celery], may_contain: [:mustard] })
  rye = stock(edit baseline, Ingredient { name: "Rye flour", contains: [:rye] })
  baseline.apply(:set_recipe(loaf, [rye]))
  expect shown(baseline, [])[7..] == [:rye, :mustard, :celery]
  expect shown(Bakery(), matrix.rows(baseline))[7..] == [:rye]
}
