import ./fixtures { add_product, at, grinder, loaf, mixer, move, oven, small_bakery, stock, tart }
import ./ingredients { Ingredient }
import ./stations { Station }

fn almond_in_loaf(bakery: Bakery) -> Cell { row_for(bakery, loaf).cell(:almond) }

test "a route has contact as soon as a zone takes in one of its squares" {
  var bakery = small_bakery()
  move(edit bakery, grinder, at(10, 3))
  expect almond_in_loaf(bakery).mark == :untraced
  move(edit bakery, grinder, at(10, 2))
  expect almond_in_loaf(bakery).causes == [:crossed(0, grinder)]
}

test "dust on the far edge of a stop counts, even if it's cleaned and the route misses the zone" {
  var bakery = small_bakery()
  bakery.apply(:put_station(mixer, Station { ..bakery.stations[mixer], is_cleaned: true }))
  move(edit bakery, grinder, at(0, 3))
  expect almond_in_loaf(bakery).causes == [:dusted(mixer, grinder)]
}

test "a mark stays until its last cause is gone" {
  var bakery = small_bakery()
  add_product(edit bakery, tart, [:marzipan], [:stop(mixer)])
  move(edit bakery, grinder, at(10, 2))
  expect almond_in_loaf(bakery).causes == [:shared(mixer, tart), :crossed(0, grinder)]
  move(edit bakery, grinder, at(10, 10))
  expect almond_in_loaf(bakery).mark == :possible
  bakery.apply(:put_station(mixer, Station { ..bakery.stations[mixer], is_cleaned: true }))
  expect almond_in_loaf(bakery).mark == :untraced
}

test "a product with no route still has its ingredients" {
  var bakery = small_bakery()
  bakery.apply(:set_route(loaf, []))
  expect rows(bakery)[0].gaps().map(cell => (cell.allergen, cell.mark)) == [(:wheat, :in_recipe)]
}

test "“May contain” covers contact, but an ingredient has to be declared" {
  for (mark, gaps) in [
    (Mark.in_recipe, [true, true, false]),
    (Mark.possible, [true, false, false]),
    (Mark.untraced, [false, false, false]),
  ] {
    expect Wording.all.map(
      wording => Cell { allergen: :egg, mark, causes: [], supplier_warnings: [], wording }.is_gap()
    ) == gaps
  }
}

test "a supplier's warning marks its own product, and neither sharing nor dust passes it on" {
  var bakery = small_bakery()
  add_product(edit bakery, tart, [:ground_almonds], [:stop(mixer)])
  move(edit bakery, grinder, at(10, 2))
  almonds = stock(edit bakery, Ingredient {
    name: "Ground almonds",
    contains: [:almond],
    may_contain: [:peanut],
    is_powder: true,
  })

  expect row_for(bakery, tart).cell(:peanut) == Cell {
    allergen: :peanut,
    mark: :possible,
    causes: [],
    supplier_warnings: [almonds],
    wording: :nothing,
  }

  expect almond_in_loaf(bakery).causes.size == 2
  expect row_for(bakery, loaf).cell(:peanut).mark == :untraced
}
