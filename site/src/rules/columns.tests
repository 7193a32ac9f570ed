import ./fixtures { at, grinder, loaf, move, small_bakery, stock }
import ./ingredients { Ingredient }

fn arranged(bakery: Bakery, baseline: Bakery, unwanted: [Allergen] = []) -> Columns {
  arrange(bakery, matrix.rows(bakery), matrix.rows(baseline), unwanted)
}

test "the allergens come in the order of the matrix's columns" {
  expect Allergen.all.map(allergen => "{allergen.word()}").join(", ")
    == "wheat, almond, hazelnut, sesame, milk, egg, soy, rye, barley, oats, walnut, pecan, cashew, "
      + "pistachio, Brazil nut, macadamia, peanut, lupin, mustard, celery, sulphites, fish, "
      + "crustaceans, molluscs"
  expect Allergen.all.all(allergen => allergen.label.lower_ascii() == allergen.word().lower_ascii())
}

test "a label gives an allergen a column, in its own place, but the baseline's label doesn't" {
  var bakery = small_bakery()
  bakery.apply(:reword(loaf, :fish, :contains))
  bakery.apply(:reword(loaf, :rye, :may_contain))
  expect arranged(bakery, Bakery()).shown == first_seven + [Allergen.rye, Allergen.fish]
  expect arranged(small_bakery(), bakery).shown == first_seven
}

test "an ingredient that's gone keeps a column only if the baseline has a mark for it" {
  var baseline = small_bakery()
  stock(edit baseline, Ingredient { name: "Stock", contains: [:celery], may_contain: [:mustard] })
  rye = stock(edit baseline, Ingredient { name: "Rye flour", contains: [:rye] })
  baseline.apply(:set_recipe(loaf, [rye]))
  expect arranged(baseline, Bakery()).shown[7..] == [:rye, :mustard, :celery]
  expect arranged(Bakery(), baseline).shown[7..] == [:rye]
}

test "hidden columns are named in order and once each, and only while they have a column" {
  expect arranged(small_bakery(), small_bakery(), [:soy, :fish, :almond, :soy]) == Columns {
    listed: first_seven,
    needed: [:wheat],
    shown: [:wheat, :hazelnut, :sesame, :milk, :egg],
    hidden: [:almond, :soy],
  }
}

test "a column stays for a mark or a changed cell, but not for a label or a product that's gone" {
  plain = small_bakery()
  var dusted = small_bakery(), warned = small_bakery()
  move(edit dusted, grinder, at(10, 2))
  stock(edit warned, Ingredient { name: "Salt", may_contain: [:almond] })
  declared = dusted.after(:reword(loaf, :almond, :contains))
  for (bakery, baseline) in [
    (dusted, plain),
    (declared, declared),
    (warned, warned),
    (plain, dusted),
  ] {
    expect arranged(bakery, baseline, [:almond]).shown == first_seven
  }

  expect arranged(plain.after(:reword(loaf, :almond, :contains)), plain, [:almond]).hidden
    == [:almond]
  expect arranged(dusted.after(:remove_product(loaf)), dusted, [:almond]).hidden == [:almond]
}
