import ./fixtures { at, grinder, small_bakery, stock }
import ./ingredients { Ingredient }

test "the grinder fits on every corner but those that the walls and the other stations rule out" {
  expect open_corners(small_bakery(), grinder).size == 23 * 15 - 4 - 8 - 1
}

test "only spots near the loaf's route add a mark" {
  expect contact_count_at(small_bakery(), grinder, at(10, 2)) == 1
  expect contact_count_at(small_bakery(), grinder, at(10, 3)) == 0
}

test "a cell with a supplier mark isn't counted, with contact or without" {
  var bakery = small_bakery()
  stock(edit bakery, Ingredient { name: "Salt", may_contain: [:almond] })
  expect contact_count(bakery) == 0 and contact_count_at(bakery, grinder, at(10, 2)) == 0
}

test "of equally good spots, the nearest is chosen" {
  found = [
    Spot { corner: at(9, 9), change: -2 },
    Spot { corner: at(5, 5), change: -2 },
    Spot { corner: at(1, 1), change: -1 },
  ]
  expect best(found, at(0, 0))?.corner == at(5, 5)
}
