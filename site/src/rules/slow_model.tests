// A slow and plain model of the rules, which ./against_the_model.tests compares with the code.
//
// From a Row it reads only the product's id and the squares of its route. It works out the rest by
// itself, so don't have it call the code that it checks, or one slip would change both.
import ./allergens { Allergen }
import ./bakery { Bakery }
import ./grid { Square }
import ./ingredients { IngredientId }
import ./matrix { Mark, Row }
import ./stations { Kind, Reach, Station, StationId }

table length_of(kind: Kind) -> Int {
  :mixer or :grinder or :sieve => 2
  :rack or :oven or :packing   => 3
  :bench                       => 4
}

fn footprint(station: Station) -> List<Square> {
  length = length_of(station.kind)
  (width, height) = if station.is_turned { (2, length) } else { (length, 2) }
  grid.all_squares.filter(square => {
    0 <= square.x - station.corner.x < width and 0 <= square.y - station.corner.y < height
  })
}

fn brings(bakery: Bakery, items: [IngredientId], allergen: Allergen) -> Bool {
  items.flat_map(item => bakery.pantry[item].contains).has(allergen)
}

// Measures between the two squares' nearest edges.
fn is_within(reach: Reach, a: Square, b: Square) -> Bool {
  (across, down) = (F64(max((a.x - b.x).abs() - 1, 0)), F64(max((a.y - b.y).abs() - 1, 0)))
  a == b or (across * across + down * down).sqrt() < F64(reach)
}

// The ingredients whose suppliers warn of an allergen that isn't in the recipe.
pub fn plain_warnings(bakery: Bakery, row: Row, allergen: Allergen) -> List<Text> {
  recipe = bakery.products[row.id].recipe
  if brings(bakery, recipe, allergen) { return [] }
  recipe
    .map(item => bakery.pantry[item])
    .filter(item => item.may_contain.has(allergen))
    .map(item => item.name)
}

pub fn plain_mark(bakery: Bakery, row: Row, allergen: Allergen) -> Mark {
  product = bakery.products[row.id]
  if brings(bakery, product.recipe, allergen) { return :in_recipe }
  if not plain_warnings(bakery, row, allergen).is_empty() { return :possible }
  var visited = row.stretches.flat_map(stretch => stretch)
  for step in product.route {
    :stop(id) = step else continue
    visited.append(footprint(bakery.stations[id]))
    is_left_there = bakery.products.any(
      (_, other) => other.route.has(step) and brings(bakery, other.recipe, allergen)
    )
    if is_left_there and not bakery.stations[id].is_cleaned { return :possible }
  }

  for _, source in bakery.stations {
    if not brings(bakery, source.powders, allergen) { continue }
    for from in footprint(source) {
      if visited.any(square => is_within(source.reach, from, square)) { return :possible }
    }
  }

  :untraced
}

// Joins names as in "wheat, milk and egg".
pub fn plain_list(names: [Text]) -> Text {
  var text = ""
  for i, name in names {
    if i > 0 {
      text.add(if i == names.size - 1 { " and " } else { ", " })
    }

    text.add(name)
  }

  text
}

// A bend goes by the square where the stretch ends, since it may have stepped aside.
fn between(bakery: Bakery, row: Row, i: Int) -> Text {
  (route, stretch) = (bakery.products[row.id].route, row.stretches[i])
  ends = [(route[i], stretch[0]), (route[i + 1], stretch[stretch.size - 1])]
  names = ends.map(((step, square)) => {
    if step is :stop(id) { bakery.stations[id].name } else { square.name() }
  })

  "between {names[0]} and {names[1]}"
}

pub fn plain_blockages(bakery: Bakery, row: Row) -> List<Text> {
  route = bakery.products[row.id].route
  var lines = List<Text>()
  for i, stretch in row.stretches {
    var names = List<Text>()
    for square in stretch {
      for id, station in bakery.stations {
        is_end = route[i..i + 2].has(:stop(id))
        if not is_end and not names.has(station.name) and footprint(station).has(square) {
          names.push(station.name)
        }
      }
    }

    if names.is_empty() { continue }
    ends = between(bakery, row, i)
    lines.push("Route blocked: it passes over {plain_list(names)} {ends}.")
  }

  lines
}

// `former` is the product's row in the baseline.
pub fn plain_detours(bakery: Bakery, row: Row, baseline: Bakery, former: Row) -> List<Text> {
  route = bakery.products[row.id].route
  is_affected = Allergen.all.any(
    allergen => plain_mark(bakery, row, allergen) != plain_mark(baseline, former, allergen)
  )
  if not is_affected or route != baseline.products[row.id].route { return [] }
  moved = bakery.stations.keys()
    .filter(id => footprint(bakery.stations[id]) != footprint(baseline.stations[id]))
  var lines = List<Text>()
  for i, stretch in row.stretches {
    if stretch == former.stretches[i] or moved.any(id => route[i..i + 2].has(:stop(id))) {
      continue
    }

    ends = between(bakery, row, i)
    lines.push("It now goes another way {ends}. Check that it really does.")
  }

  lines
}

// The powders that recipes bring to a station, with an allergen that its dust doesn't carry.
pub fn plain_left_out(bakery: Bakery, id: StationId) -> List<Text> {
  station = bakery.stations[id]
  if station.kind is not (:mixer | :bench | :sieve | :grinder) { return [] }
  users = bakery.products.values().filter(product => product.route.has(:stop(id)))
  var names = List<Text>()
  for item, ingredient in bakery.pantry {
    is_brought = ingredient.is_powder and users.any(user => user.recipe.has(item))
    is_carried = ingredient.contains.all(allergen => brings(bakery, station.powders, allergen))
    if is_brought and not is_carried { names.push(ingredient.name.lower_ascii()) }
  }

  names
}

// Whether an ingredient or a label names the allergen.
pub fn is_named(bakery: Bakery, allergen: Allergen) -> Bool {
  bakery.pantry.values().flat_map(item => item.contains + item.may_contain).has(allergen)
    or bakery.products.values().any(product => product.label.has(allergen))
}
