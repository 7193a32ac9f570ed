import ./fixtures { at, grinder, loaf, mixer, move, oven, small_bakery }

test "a station can stand beside another, but not on it" {
  var bakery = small_bakery()
  expect move(edit bakery, grinder, at(1, 1)) fails :no_room
  move(edit bakery, grinder, at(2, 1))
  expect bakery.station_at(at(1, 1)) == mixer and bakery.station_at(at(2, 1)) == grinder
  expect bakery.station_at(at(10, 10)) is none
}

test "a station that's removed leaves every route, and can't be put back on one" {
  var bakery = small_bakery()
  bakery.apply(:remove_station(mixer))
  expect bakery.products[loaf].route == [:stop(oven)]
  expect bakery.apply(:set_route(loaf, [:stop(mixer)])) fails :no_such_station
}

test "a wording that's taken back leaves the label as it was" {
  var bakery = small_bakery()
  bakery.apply(:reword(loaf, :egg, :may_contain))
  expect bakery.products[loaf].wording(:egg) == :may_contain
  bakery.apply(:reword(loaf, :egg, :nothing))
  expect bakery == small_bakery()
}
