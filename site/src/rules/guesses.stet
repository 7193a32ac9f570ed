// Finds where a mark rests on a guess. Nothing here alters what counts as contact.
import ./bakery { Bakery }
import ./matrix { Row }
import ./products
import ./stations { StationId }

pub table Warning | label: Str {
  no_route        | "No route"
  incomplete      | "Route incomplete"
  blocked         | "Route blocked"
}

// Whether a stretch crosses a station that isn't the stop at either of its ends.
spec fn passes_over(bakery: Bakery, row: Row, stretch: Int, id: StationId) -> Bool {
  route = bakery.products.get(row.id)?.route else return false
  squares = row.stretches.get(stretch) else return false
  station = bakery.stations.get(id) else return false
  route.get(stretch) != :stop(id)
    and route.get(stretch + 1) != :stop(id)
    and any square in squares { station.stands_on(square) }
}

// The stations that a stretch passes over, in the order that it comes to them.
pub fn passed_over(bakery: Bakery, row: Row, stretch: Int) -> List<StationId> {
  claim every id: StationId { result.has(id) == passes_over(bakery, row, stretch, id) }

  route = bakery.products[row.id].route
  (from, to) = (route[stretch], route[stretch + 1])
  var found = List<StationId>()
  for square in row.stretches[stretch] {
    id = bakery.station_at(square) else continue
    if from != :stop(id) and to != :stop(id) and not found.has(id) { found.push(id) }
  }

  found
}

// The positions in the route of the stretches that pass over a station.
pub fn blocked_stretches(bakery: Bakery, row: Row) -> List<Int> {
  claim every stretch: Int {
    result.has(stretch) == any id: StationId { passes_over(bakery, row, stretch, id) }
  }

  var found = List<Int>()
  for stretch in 0..row.stretches.size {
    if not passed_over(bakery, row, stretch).is_empty() { found.push(stretch) }
  }

  found
}

// What a product's row of the matrix says about its route.
pub fn warning(bakery: Bakery, row: Row) -> Warning? {
  spec steps = bakery.products[row.id].route
  spec is_blocked = any stretch: Int { any id: StationId { passes_over(bakery, row, stretch, id) } }

  // The harm would be a way that nobody can walk, on a row that says nothing.
  claim (result is none) == (products.is_complete(steps) and not is_blocked)
  claim (result == :blocked) == (products.is_complete(steps) and is_blocked)

  route = bakery.products[row.id].route
  if route.is_empty() { return :no_route }
  if not products.is_complete(route) { return :incomplete }
  if blocked_stretches(bakery, row).is_empty() { none } else { :blocked }
}
