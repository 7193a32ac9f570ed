import ./fixtures { small_bakery, stock }
import ./ingredients { Ingredient, Staple }

test "eight powders have eight shades, and the first four keep theirs" {
  var bakery = small_bakery()
  for name in ["Cocoa", "Rye flour", "Lupin flour", "Milk powder", "Mustard powder"] {
    stock(edit bakery, Ingredient { name, is_powder: true })
  }

  expect ingredients.powders(bakery.pantry).map(id => shade_of(bakery.pantry, id))
    == [0, 3, 1, 2, 4, 5, 6, 7, 4]
  bakery.apply(:remove_ingredient(Staple.spelt.id(), small_bakery()))
  expect shade_of(bakery.pantry, Staple.ground_hazelnuts.id()) == 2
}
