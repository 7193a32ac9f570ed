// Rearranges the example at random, and compares the matrix with a slow and plain model of it.
// The model takes the squares of each route from the code, and works out the rest by itself.
import ./allergens
import ./bakery { Change }
import ./matrix { Mark, Row }
import ./report
import ./routes

type LineIndex = Int where 0 <= it < 6

type Move =
  | put(Place, Square, is_turned: Bool)
  | assume(Place, Powder, Reach, is_cleaned: Bool)
  | remove(Place)
  | reroute(LineIndex, [Square; 3])
  | rewrite(LineIndex, [Ingredient; 2])
  | restore

fn change_for(bakery: Bakery, move: Move) -> Change? {
  match move {
    :put(place, corner, is_turned) =>
      :put_station(place.id(), (try bakery.stations.get(place.id())).placed(corner, is_turned))
    :assume(place, powder, reach, is_cleaned) => {
      station = try bakery.stations.get(place.id())
      :put_station(place.id(), Station { ..station, powders: [powder], reach, is_cleaned })
    }
    :remove(place) => :remove_station(place.id())
    :reroute(line, clicks) =>
      :set_route(ProductId(line), clicks.map(square => routes.step_at(bakery, square)))
    :rewrite(line, recipe) => :set_recipe(ProductId(line), recipe)
    :restore => :restore_floor(fennel_street())
  }
}

table length_of(kind: Kind) -> Int {
  :mixer or :grinder or :sieve => 2
  :rack or :oven or :packing   => 3
  :bench                       => 4
}

fn footprint(station: Station) -> List<Square> {
  length = length_of(station.kind)
  (width, height) = if station.is_turned { (2, length) } else { (length, 2) }
  grid.all_squares.filter(square => {
    0 <= square.x - station.corner.x < width and 0 <= square.y - station.corner.y < height
  })
}

fn brings(recipe: [Ingredient], allergen: Allergen) -> Bool {
  recipe.any(ingredient => allergens.sources(allergen).has(ingredient.label))
}

// Measures between the two squares' nearest edges.
fn is_within(reach: Reach, a: Square, b: Square) -> Bool {
  (across, down) = (F64(max((a.x - b.x).abs() - 1, 0)), F64(max((a.y - b.y).abs() - 1, 0)))
  a == b or (across * across + down * down).sqrt() < F64(reach)
}

fn plain_mark(bakery: Bakery, row: Row, allergen: Allergen) -> Mark {
  product = bakery.products[row.id]
  if brings(product.recipe, allergen) { return :in_recipe }
  var visited = row.stretches.flat_map(stretch => stretch)
  for step in product.route {
    :stop(id) = step else continue
    visited.append(footprint(bakery.stations[id]))
    is_left_there =
      bakery.products.any((_, other) => other.route.has(step) and brings(other.recipe, allergen))
    if is_left_there and not bakery.stations[id].is_cleaned { return :contact }
  }

  for _, source in bakery.stations {
    if not source.powders.any(powder => powder.dust == allergens.dust_of(allergen)) { continue }
    for from in footprint(source) {
      if visited.any(square => is_within(source.reach, from, square)) { return :contact }
    }
  }

  :untraced
}

test "however the floor is rearranged, the marks match the model and nothing is called safe" (
  moves: [Move; 8],
) {
  set_time_limit(120s)
  var bakery = fennel_street()
  for move in moves {
    bakery.apply(change_for(bakery, move) else continue) catch :no_room { continue }
  }

  for row in matrix.rows(bakery) {
    expect row.cells.map(cell => cell.mark)
      == Allergen.all.map(allergen => plain_mark(bakery, row, allergen))
  }

  // This also finds each cause's place on the plan, and puts it into words.
  sheet = report.sheet(bakery, fennel_street()).lower_ascii()
  expect not sheet.contains("safe") and not sheet.contains("free")
}
