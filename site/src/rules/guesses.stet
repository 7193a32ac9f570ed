// Finds where a mark rests on a guess. Nothing here alters what counts as contact.
import ./allergens { Allergen }
import ./bakery { Bakery }
import ./ingredients { IngredientId }
import ./matrix { Row }
import ./products { ProductId, Step }
import ./review
import ./routes { Stretch }
import ./stations { StationId }

pub table RouteFault | label: Str {
  no_route           | "No route"
  incomplete         | "Route incomplete"
  blocked            | "Route blocked"
}

// Whether a stretch crosses a station that isn't the stop at either of its ends.
spec fn passes_over(bakery: Bakery, row: Row, stretch: Int, id: StationId) -> Bool {
  route = bakery.products.get(row.id)?.route else return false
  squares = row.stretches.get(stretch) else return false
  station = bakery.stations.get(id) else return false
  route.get(stretch) != :stop(id)
    and route.get(stretch + 1) != :stop(id)
    and any square in squares { station.stands_on(square) }
}

// The stations that a stretch passes over, in the order that it comes to them.
pub fn passed_over(bakery: Bakery, row: Row, stretch: Int) -> List<StationId> {
  claim every id: StationId { result.has(id) == passes_over(bakery, row, stretch, id) }

  route = bakery.products[row.id].route
  (from, to) = (route[stretch], route[stretch + 1])
  var found = List<StationId>()
  for square in row.stretches[stretch] {
    id = bakery.station_at(square) else continue
    if from != :stop(id) and to != :stop(id) and not found.has(id) { found.push(id) }
  }

  found
}

// The positions in the route of the stretches that pass over a station.
pub fn blocked_stretches(bakery: Bakery, row: Row) -> List<Int> {
  claim every stretch: Int {
    result.has(stretch) == any id: StationId { passes_over(bakery, row, stretch, id) }
  }

  var found = List<Int>()
  for stretch in 0..row.stretches.size {
    if not passed_over(bakery, row, stretch).is_empty() { found.push(stretch) }
  }

  found
}

// What a product's row of the matrix says about its route.
pub fn route_fault(bakery: Bakery, row: Row) -> RouteFault? {
  spec steps = bakery.products[row.id].route
  spec is_blocked = any stretch: Int {
    any id: StationId { passes_over(bakery, row, stretch, id) }
  }

  // The harm would be a way that nobody can walk, on a row that says nothing.
  claim (result is none) == (products.is_complete(steps) and not is_blocked)
  claim (result == :blocked) == (products.is_complete(steps) and is_blocked)

  route = bakery.products[row.id].route
  if route.is_empty() { return :no_route }
  if not products.is_complete(route) { return :incomplete }
  if blocked_stretches(bakery, row).is_empty() { none } else { :blocked }
}

// A bend keeps its own square even while it steps aside for a station, so only a stop can move.
fn has_moved(step: Step, bakery: Bakery, baseline: Bakery) -> Bool {
  step is :stop(id) and bakery.stations[id].area() != baseline.stations[id].area()
}

// The positions of the stretches that go another way than in the baseline, though she has changed
// neither the product's steps nor where that stretch ends. `earlier` is the baseline's matrix.
pub fn detours(bakery: Bakery, row: Row, baseline: Bakery, earlier: [Row]) -> List<Int> {
  // A label whose marks are as they were has nothing to explain.
  if review.changed_cells(row, earlier).is_empty() { return [] }
  route = bakery.products[row.id].route
  former = earlier.first_where(other => other.id == row.id) else return []
  if route != baseline.products[row.id].route { return [] }
  changed_ways(row.stretches, former.stretches).filter(i => {
    not has_moved(route[i], bakery, baseline) and not has_moved(route[i + 1], bakery, baseline)
  })
}

fn changed_ways(now: [Stretch], former: [Stretch]) -> List<Int> {
  claim every i: Int { result.has(i) == (0 <= i < now.size and now[i] != former[i]) }

  var found = List<Int>()
  for i, stretch in now {
    if stretch != former[i] { found.push(i) }
  }

  found
}

// The harm would be a mark that changes on a new way, round a station where the product never
// stops, with no reason given.
pub proof fn no_detour_is_missed(
  baseline: Bakery,
  bakery: Bakery,
  id: ProductId,
  allergen: Allergen,
  stretch: Int,
) {
  require bakery.products.has(id) and baseline.products.has(id)
  require bakery.products[id].route == baseline.products[id].route
  require every stop, station in bakery.stations {
    if bakery.products[id].stops_at(stop) { baseline.stations.get(stop)?.area() == station.area() }
  }

  require matrix.rows(baseline) returns _ and matrix.row_for(bakery, id) returns _

  spec (row, former) = (matrix.row_for(bakery, id), matrix.row_for(baseline, id))

  require row.cell(allergen).mark != former.cell(allergen).mark

  claim if detours(bakery, row, baseline, matrix.rows(baseline)) returns noted {
    noted.has(stretch) == (row.stretches.get(stretch) != former.stretches.get(stretch))
  }

  review.looks_up_the_baseline(baseline, id, allergen)
  prove review.changed_cells(row, matrix.rows(baseline)).has(row.cell(allergen))
  prove matrix.rows(baseline).first_where(other => other.id == id) == former
  prove every step in bakery.products[id].route { not has_moved(step, bakery, baseline) }

  // Without these, the search for a stretch that was missed is slow.
  prove row.stretches.size == former.stretches.size
  prove if detours(bakery, row, baseline, matrix.rows(baseline)) returns noted {
    noted.has(stretch) == changed_ways(row.stretches, former.stretches).has(stretch)
  }
}

// The powders that the recipes bring to a station, with an allergen that none of its dust carries.
pub fn powders_left_out(bakery: Bakery, id: StationId) -> List<IngredientId> {
  claim every powder: IngredientId {
    result.has(powder)
      == (bakery.stations[id].kind is :mixer | :bench | :sieve | :grinder
        and bakery.pantry.get(powder) is some(ingredient)
        and ingredient.is_powder
        and (any allergen in ingredient.contains {
          not bakery.stations[id].sheds(bakery.pantry, allergen)
        })
        and any _, product in bakery.products {
          product.stops_at(id) and product.recipe.has(powder)
        })
  }

  station = bakery.stations[id]

  // By these stages, a product has been mixed.
  if station.kind is :oven | :rack | :packing { return [] }
  ingredients.powders(bakery.pantry).filter(powder => {
    is_brought(bakery, id, powder)
      and bakery.pantry[powder].contains.any(allergen => not station.sheds(bakery.pantry, allergen))
  })
}

fn is_brought(bakery: Bakery, id: StationId, powder: IngredientId) -> Bool {
  bakery.products.any((_, product) => product.stops_at(id) and product.recipe.has(powder))
}

pub fn stations_with_dust_left_out(bakery: Bakery) -> List<StationId> {
  claim every id: StationId {
    result.has(id) == (bakery.stations.has(id) and not powders_left_out(bakery, id).is_empty())
  }

  bakery.stations.keys().filter(id => not powders_left_out(bakery, id).is_empty())
}
