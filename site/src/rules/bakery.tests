import ./fixtures { add_product, at, grinder, loaf, mixer, move, oven, small_bakery, tart }
import ./ingredients { Staple, ids }

test "a station can stand beside another, but not on it" {
  var bakery = small_bakery()
  expect move(edit bakery, grinder, at(1, 1)) fails :no_room
  move(edit bakery, grinder, at(2, 1))
  expect bakery.station_at(at(1, 1)) == mixer and bakery.station_at(at(2, 1)) == grinder
  expect bakery.station_at(at(10, 10)) is none
}

test "a station that's removed leaves every route, and can't be put back on one" {
  var bakery = small_bakery()
  bakery.apply(:remove_station(mixer))
  expect bakery.products[loaf].route == [:stop(oven)]
  expect bakery.apply(:set_route(loaf, [:stop(mixer)])) fails :no_such_station
}

test "a wording that's taken back leaves the label as it was" {
  var bakery = small_bakery()
  bakery.apply(:reword(loaf, :egg, :may_contain))
  expect bakery.products[loaf].wording(:egg) == :may_contain
  bakery.apply(:reword(loaf, :egg, :nothing))
  expect bakery == small_bakery()
}

test "putting the floor back keeps the recipes, and drops stops at newer stations" {
  var bakery = small_bakery()
  rack = StationId(9)
  bakery.apply(:put_station(rack, Station { name: "Rack", kind: :rack, corner: at(5, 5) }))
  add_product(edit bakery, tart, [:eggs], [:stop(oven), :stop(rack)])
  bakery.apply(:remove_station(mixer))
  bakery.apply(:set_recipe(loaf, ids([:tahini])))
  bakery.apply(:restore_floor(small_bakery()))
  expect bakery.stations == small_bakery().stations
    and bakery.products[loaf].recipe == ids([:tahini])
  expect bakery.products[loaf].stops_at(mixer) and bakery.products[tart].route == [:stop(oven)]
}

// Versions are only read inside a saved type, such as the one that the page stores.
data Stored { bakery: Bakery }
Stored is Json { is_saved = true }

fn read_saved(bakery: Str) -> Bakery {
  json.decode_saved<Stored>(`{"bakery":` + bakery + "}").bakery
}

test "a plan that the first version saved reads back the same, with all three powders" {
  text = `{"stations":[[3,{"name":"Grinder","kind":"grinder","corner":{"x":10,"y":10},`
    + `"is_turned":false,"powders":["flour","almond","hazelnut"],"reach":2,"is_cleaned":false}]],`
    + `"products":[]}`
  expect read_saved(text).stations[grinder] == Station {
    ..small_bakery().stations[grinder],
    powders: ids([:flour, :ground_almonds, :ground_hazelnuts]),
  }
}

// With the test above, this is why every plan from before the pantry keeps the Bakery's claims.
test "each ingredient that an earlier version could save is in the starting pantry" {
  staple = each(Staple.all)
  text = `{"stations":[],"products":[[1,{"name":"Loaf","recipe":["?"]}]]}`.replace("?", staple.name)
  bakery = read_saved(text)
  expect bakery.products[loaf].recipe.map(id => bakery.pantry[id].name) == [staple.label]
}

test "a station that's put back is turned back too, and keeps its new name and dust" {
  was = copy small_bakery().stations[oven]
  edited = Station { ..was, name: "Deck", powders: ids([:flour]), reach: 7, is_cleaned: true }
  moved = small_bakery().after(:put_station(oven, edited.placed(at(22, 9), true)))
  expect moved.after(:restore_floor(small_bakery())).stations[oven] == edited
}

test "a recipe only takes what's in the pantry, and a station only raises its powders" {
  var bakery = small_bakery()
  expect bakery.apply(:set_recipe(loaf, [IngredientId(99)])) fails :no_such_ingredient
  buttery = Station { ..bakery.stations[mixer], powders: ids([:butter]) }
  expect bakery.apply(:put_station(mixer, buttery)) fails :no_such_ingredient
}

const almonds = Staple.ground_almonds.id()
const almond_paste = Ingredient { name: "Ground almonds", contains: [:almond] }

test "an ingredient can't take another's name, whatever the case and outer spaces, but keeps its own" {
  var bakery = small_bakery()
  fixtures.stock(edit bakery, Ingredient { name: "Crème fraîche" })
  for name in [" butter ", "BUTTER", "CRÈME FRAÎCHE\u{a0}"] {
    for id in [IngredientId(99), Staple.salt.id()] {
      expect bakery.apply(:put_ingredient(id, Ingredient { name }, Bakery())) fails :name_taken
    }
  }

  bakery.apply(:put_ingredient(Staple.butter.id(), Ingredient { name: "BUTTER" }, Bakery()))
  expect bakery.pantry[Staple.butter.id()].name == "BUTTER" and bakery.pantry.size == 18
}

test "an ingredient stays while a recipe uses it, but not for the baseline's recipe" {
  var bakery = small_bakery()
  removal = Change.remove_ingredient(Staple.salt.id(), small_bakery())
  expect bakery.apply(removal) fails :in_use
  bakery.apply(:remove_product(loaf))
  expect bakery.after(removal).pantry.size == 16
}

test "a powder stays, as a powder, while a station raises it or would come back raising it" {
  var bakery = small_bakery()
  if each(false, true) { bakery.apply(:remove_station(grinder)) }
  expect bakery.apply(:remove_ingredient(almonds, small_bakery())) fails :in_use
  expect bakery.apply(:put_ingredient(almonds, almond_paste, small_bakery())) fails :in_use
}

test "a station whose dust was stopped comes back without it, if that's no longer a powder" {
  var bakery = small_bakery()
  bakery.apply(:put_station(grinder, Station { ..bakery.stations[grinder], powders: [] }))
  change: Change = each(
    Change.remove_ingredient(almonds, small_bakery()),
    Change.put_ingredient(almonds, almond_paste, small_bakery()),
  )
  bakery.apply(change)
  bakery.apply(:remove_station(grinder))

  // The station that has gone doesn't hold up a later edit.
  bakery.apply(change)
  restored = bakery.after(:restore_floor(small_bakery()))
  expect restored.stations[grinder].powders == [] and restored.pantry == bakery.pantry
}
