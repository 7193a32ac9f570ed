import ./fixtures { at, grinder, mixer, move, oven, small_bakery }

test "a route follows a station that moves, and gives way to one that's put across it" {
  var bakery = small_bakery()
  route: List<Step> = [:stop(mixer), :stop(oven)]
  expect stretches(bakery, route) == [List.filled_by(22, x => at(x, 0))]
  move(edit bakery, oven, at(8, 0))
  expect stretches(bakery, route) == [List.filled_by(10, x => at(x, 0))]
  move(edit bakery, grinder, at(4, 0))
  expect stretches(bakery, route)[0].filter(square => square.x == 4) == [at(4, 2)]
}

test "a bend under a station steps aside" {
  expect square_of(small_bakery(), :bend(at(10, 10))) == at(10, 9)
}

test "a route with fewer than two steps has no stretches" {
  expect stretches(small_bakery(), []).is_empty()
  expect stretches(small_bakery(), [:stop(oven)]).is_empty()
}
