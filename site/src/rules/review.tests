import ./ingredients
import ./fixtures { add_product, at, grinder, loaf, mixer, move, small_bakery, tart }

fn affected_names(now: Bakery, baseline: Bakery) -> List<Text> {
  affected(matrix.rows(now), matrix.rows(baseline)).map(row => row.name)
}

test "a product is compared with its own baseline, whatever its name or its place in the list" {
  var baseline = small_bakery()
  add_product(edit baseline, tart, [:cream], [])
  var now = baseline.after(:remove_product(loaf))
  now.apply(:name_product(tart, "Loaf"))
  expect affected_names(now, baseline).is_empty()
}

test "a new product is affected as soon as it has a mark" {
  var now = small_bakery()
  add_product(edit now, tart, [:sugar], [])
  expect affected_names(now, small_bakery()).is_empty()
  now.apply(:set_route(tart, [:stop(mixer)]))
  expect affected_names(now, small_bakery()) == ["Tart"]
  expect affected_names(now, Bakery()) == ["Loaf", "Tart"]
}

test "contact that becomes an ingredient is a change, but another cause for it isn't" {
  var baseline = small_bakery(), now = small_bakery()
  move(edit baseline, grinder, at(10, 2))
  move(edit now, grinder, at(0, 3))
  expect affected_names(now, baseline).is_empty()
  now.apply(:set_recipe(loaf, ingredients.ids([:flour, :marzipan])))
  expect affected_names(now, baseline) == ["Loaf"]
}
