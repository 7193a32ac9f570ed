// Rearranges the example at random, and compares the matrix with a slow and plain model of it.
// The model takes the squares of each route from the code, and works out the rest by itself.
import random
import ./columns
import ./ingredients { Ingredient, IngredientId }
import ./bakery { Change }
import ./matrix { Mark, Row }
import ./report
import ./routes
import ./sentences
import ./review
import ./guesses

type LineIndex = Int where 0 <= it < 6

table Powder | staple: Staple {
  flour      | :flour
  spelt      | :spelt
  almond     | :ground_almonds
  hazelnut   | :ground_hazelnuts
}

type Move =
  | put(Place, Square, is_turned: Bool)
  | assume(Place, Powder, Reach, is_cleaned: Bool)
  | remove(Place)
  | reroute(LineIndex, [Square; 3])
  | rewrite(LineIndex, [Staple; 2])
  | restore

fn change_for(bakery: Bakery, move: Move) -> Change? {
  match move {
    :put(place, corner, is_turned) =>
      :put_station(place.id(), (try bakery.stations.get(place.id())).placed(corner, is_turned))
    :assume(place, powder, reach, is_cleaned) => {
      station = try bakery.stations.get(place.id())
      :put_station(place.id(), Station {
        ..station,
        powders: [powder.staple.id()],
        reach,
        is_cleaned,
      })
    }
    :remove(place) => :remove_station(place.id())
    :reroute(line, clicks) =>
      :set_route(ProductId(line), clicks.map(square => routes.step_at(bakery, square)))
    :rewrite(line, recipe) => :set_recipe(ProductId(line), ingredients.ids(recipe))
    :restore => :restore_floor(fennel_street())
  }
}

fn after_moves(moves: [Move]) -> Bakery {
  var bakery = fennel_street()
  for move in moves {
    bakery.apply(change_for(bakery, move) else continue) catch :no_room { continue }
  }

  bakery
}

table length_of(kind: Kind) -> Int {
  :mixer or :grinder or :sieve => 2
  :rack or :oven or :packing   => 3
  :bench                       => 4
}

fn footprint(station: Station) -> List<Square> {
  length = length_of(station.kind)
  (width, height) = if station.is_turned { (2, length) } else { (length, 2) }
  grid.all_squares.filter(square => {
    0 <= square.x - station.corner.x < width and 0 <= square.y - station.corner.y < height
  })
}

fn brings(bakery: Bakery, items: [IngredientId], allergen: Allergen) -> Bool {
  items.flat_map(item => bakery.pantry[item].contains).has(allergen)
}

// Measures between the two squares' nearest edges.
fn is_within(reach: Reach, a: Square, b: Square) -> Bool {
  (across, down) = (F64(max((a.x - b.x).abs() - 1, 0)), F64(max((a.y - b.y).abs() - 1, 0)))
  a == b or (across * across + down * down).sqrt() < F64(reach)
}

// The ingredients whose suppliers warn of an allergen that isn't in the recipe.
fn plain_warnings(bakery: Bakery, row: Row, allergen: Allergen) -> List<Text> {
  recipe = bakery.products[row.id].recipe
  if brings(bakery, recipe, allergen) { return [] }
  recipe
    .map(item => bakery.pantry[item])
    .filter(item => item.may_contain.has(allergen))
    .map(item => item.name)
}

fn plain_mark(bakery: Bakery, row: Row, allergen: Allergen) -> Mark {
  product = bakery.products[row.id]
  if brings(bakery, product.recipe, allergen) { return :in_recipe }
  if not plain_warnings(bakery, row, allergen).is_empty() { return :possible }
  var visited = row.stretches.flat_map(stretch => stretch)
  for step in product.route {
    :stop(id) = step else continue
    visited.append(footprint(bakery.stations[id]))
    is_left_there = bakery.products.any(
      (_, other) => other.route.has(step) and brings(bakery, other.recipe, allergen)
    )
    if is_left_there and not bakery.stations[id].is_cleaned { return :possible }
  }

  for _, source in bakery.stations {
    if not brings(bakery, source.powders, allergen) { continue }
    for from in footprint(source) {
      if visited.any(square => is_within(source.reach, from, square)) { return :possible }
    }
  }

  :untraced
}

test "however the floor is rearranged, the marks match the model and nothing is called safe" (
  moves: [Move; 8],
) {
  set_time_limit(120s)
  bakery = after_moves(moves)
  for row in matrix.rows(bakery) {
    expect row.cells.map(cell => cell.mark)
      == Allergen.all.map(allergen => plain_mark(bakery, row, allergen))
  }

  // This also finds each cause's place on the plan, and puts it into words.
  sheet = report.sheet(bakery, fennel_street()).lower_ascii()
  expect not sheet.contains("safe") and not sheet.contains("free")
}

// Packs most stations into one corner, where they wall each other in, and bends two routes there.
fn crowded(seed: u32) -> Bakery {
  var bakery = fennel_street(), rng = random.new(seed)
  var places: List<Place> = Place.all
  rng.shuffle(edit places)
  for place in places[rng.below(6)..] {
    is_turned = rng.below(2) == 0
    for corner in grid.all_squares.sorted_by(square => square.x + square.y) {
      station = bakery.stations[place.id()].placed(corner, is_turned)
      bakery.apply(:put_station(place.id(), station)) catch :no_room { continue }
      break
    }
  }

  for id in [ProductId(1), ProductId(5)] {
    var route = bakery.products[id].route
    route.insert(rng.below(route.size + 1), :bend(Square.nearest(rng.below(12), rng.below(11))))
    bakery.apply(:set_route(id, route))
  }

  bakery
}

// The sheet's lines about one product that have these words in them.
fn said_of(sheet: Str, row: Row, words: Str) -> List<Text> {
  part = sheet.split_text("\n\n").list().first_where(part => part.starts_with("{row.name}\n"))
  (part else panic("every product is on the sheet")).lines()
    .filter(line => line.contains(words))
    .map(line => "{line}")
}

fn between(bakery: Bakery, from: Step, to: Step) -> Text {
  "between {sentences.step(bakery, from)} and {sentences.step(bakery, to)}"
}

fn plain_blockages(bakery: Bakery, row: Row) -> List<Text> {
  route = bakery.products[row.id].route
  var lines = List<Text>()
  for i, stretch in row.stretches {
    var names = List<Text>()
    for square in stretch {
      for id, station in bakery.stations {
        is_end = route[i..i + 2].has(:stop(id))
        if not is_end and not names.has(station.name) and footprint(station).has(square) {
          names.push(station.name)
        }
      }
    }

    if names.is_empty() { continue }
    ends = between(bakery, route[i], route[i + 1])
    lines.push("Route blocked: it passes over {sentences.listed(names)} {ends}.")
  }

  lines
}

test "on a crowded floor, the sheet names just the stretches that pass over a station" (seed: u32) {
  set_time_limit(120s)
  bakery = crowded(seed)
  sheet = report.sheet(bakery, bakery)
  for row in matrix.rows(bakery) {
    expect said_of(sheet, row, "blocked") == plain_blockages(bakery, row)
  }
}

test "crowded floors have open routes, blocked ones, and stretches over several stations" {
  set_time_limit(120s)
  var found = List<List<Text>>()
  for seed in 0..5 {
    bakery = crowded(u32(seed))
    found.extend(matrix.rows(bakery).map(row => plain_blockages(bakery, row)))
  }

  expect found.has([]) and found.any(lines => lines.size > 1)
  expect found.any(lines => lines.any(line => line.cut_text(" between ").0.contains(" and ")))
}

fn put_anywhere(edit bakery: Bakery, edit rng: random.Rng) {
  corner = grid.all_squares[rng.below(grid.all_squares.size)]
  move = Move.put(Place.all[rng.below(Place.all.size)], corner, rng.below(2) == 0)
  bakery.apply(change_for(bakery, move) else return) catch :no_room { return }
}

// Returns a plan and its baseline. A few stations have moved since, and one route has been redrawn.
// Every route has a bend, and the new powder at the packing table affects most of the labels.
fn rearranged(seed: u32) -> (Bakery, Bakery) {
  var baseline = fennel_street(), rng = random.new(seed)
  for id in baseline.products.keys() {
    var route = baseline.products[id].route
    bend = grid.all_squares[rng.below(grid.all_squares.size)]
    route.insert(rng.below(route.size + 1), :bend(bend))
    baseline.apply(:set_route(id, route))
  }

  var bakery = baseline
  for _ in 0..6 { put_anywhere(edit bakery, edit rng) }
  redrawn = ProductId(rng.below(6))
  bakery.apply(:set_route(redrawn, bakery.products[redrawn].route + [Step.stop(Place.sieve.id())]))
  assumed = Move.assume(:packing, :hazelnut, 0, true)
  bakery.apply(change_for(bakery, assumed) else panic("no station was removed"))
  (bakery, baseline)
}

fn plain_detours(bakery: Bakery, baseline: Bakery, row: Row) -> List<Text> {
  (route, former) = (bakery.products[row.id].route, matrix.row_for(baseline, row.id))
  is_affected = Allergen.all.any(
    allergen => plain_mark(bakery, row, allergen) != plain_mark(baseline, former, allergen)
  )
  if not is_affected or route != baseline.products[row.id].route { return [] }
  moved = bakery.stations.keys()
    .filter(id => footprint(bakery.stations[id]) != footprint(baseline.stations[id]))
  var lines = List<Text>()
  for i, stretch in row.stretches {
    if stretch == former.stretches[i] or moved.any(id => route[i..i + 2].has(:stop(id))) {
      continue
    }

    ends = between(bakery, route[i], route[i + 1])
    lines.push("It now goes another way {ends}. Check that it really does.")
  }

  lines
}

test "the sheet notes just the stretches of an affected product that went another way" (seed: u32) {
  set_time_limit(120s)
  (bakery, baseline) = rearranged(seed)
  sheet = report.sheet(bakery, baseline)
  for row in matrix.rows(bakery) {
    expect said_of(sheet, row, "another way") == plain_detours(bakery, baseline, row)
  }
}

fn plain_left_out(bakery: Bakery, id: StationId) -> List<Text> {
  station = bakery.stations[id]
  if station.kind is not (:mixer | :bench | :sieve | :grinder) { return [] }
  users = bakery.products.values().filter(product => product.route.has(:stop(id)))
  var names = List<Text>()
  for item, ingredient in bakery.pantry {
    is_brought = ingredient.is_powder and users.any(user => user.recipe.has(item))
    is_carried = ingredient.contains.all(allergen => brings(bakery, station.powders, allergen))
    if is_brought and not is_carried { names.push(ingredient.name.lower_ascii()) }
  }

  names
}

test "the sheet's assumptions name just the stations whose panels say that dust is left out" (
  moves: [Move; 8],
) {
  set_time_limit(120s)
  bakery = after_moves(moves)
  var named = List<Text>()
  for id, station in bakery.stations {
    powders = sentences.listed(plain_left_out(bakery, id))
    note = "You assume no dust here from the {powders} in the recipes."
    expect sentences.dust_left_out(bakery, id) == if powders == "" { none } else { some(note) }
    if powders != "" { named.push("{station.name} ({powders})") }
  }

  sheet = report.sheet(bakery, bakery)
  assumptions = sheet.cut_text("\nASSUMPTIONS\n").1 else panic("the sheet has assumptions")
  expect assumptions.lines().filter(line => line.contains("left out")).join("\n")
    == if named.is_empty() { "" } else { "Dust left out: {sentences.listed(named)}." }
}

fn one_of<T: Copy>(edit rng: random.Rng, choices: [T]) -> T { choices[rng.below(choices.size)] }

// A change to the pantry, or to a recipe, a station or a label that depends on it.
fn restocking(bakery: Bakery, baseline: Bakery, edit rng: random.Rng) -> Change {
  item = one_of(edit rng, bakery.pantry.keys())
  (product, place) = (ProductId(rng.below(6)), one_of(edit rng, Place.all).id())
  var allergens: List<Allergen> = Allergen.all
  rng.shuffle(edit allergens)
  drawn = Ingredient {
    name: "Mix {rng.below(20)}",
    contains: allergens[..rng.below(3)],
    may_contain: allergens[2..2 + rng.below(3)],
    is_powder: rng.below(3) > 0,
  }

  match rng.below(9) {
    0 => :put_ingredient(IngredientId(17 + rng.below(6)), drawn, baseline)
    1 | 2 => :put_ingredient(item, drawn, baseline)
    3 => :remove_ingredient(item, baseline)
    4 => :set_recipe(product, [item, one_of(edit rng, bakery.pantry.keys())])
    5 => :reword(product, allergens[0], :may_contain)
    6 => :remove_station(place)
    else => {
      station = bakery.stations.get(place) else return :restore_floor(baseline)
      powders = ingredients.powders(bakery.pantry).filter(_ => rng.below(3) == 0)
      :put_station(place, Station { ..station, powders })
    }
  }
}

// Returns a plan and its baseline, each with a pantry of its own.
fn restocked(seed: u32) -> (Bakery, Bakery) {
  var bakery = fennel_street(), baseline = fennel_street(), rng = random.new(seed)
  for step in 0..40 {
    if step == 25 { baseline = bakery }
    bakery.apply(restocking(bakery, baseline, edit rng)) catch :in_use | :name_taken { continue }
  }

  (bakery, baseline)
}

fn is_named(bakery: Bakery, allergen: Allergen) -> Bool {
  bakery.pantry.values().flat_map(item => item.contains + item.may_contain).has(allergen)
    or bakery.products.values().any(product => product.label.has(allergen))
}

test "whatever the pantry holds, the marks, warnings, columns and affected labels match the model" (
  seed: u32,
  unwanted: [Allergen; 16],
) {
  set_time_limit(120s)
  (bakery, baseline) = restocked(seed)
  (rows, earlier, sheet) =
    (matrix.rows(bakery), matrix.rows(baseline), report.sheet(bakery, baseline))
  var affected = List<Text>(), once_marked = List<Allergen>(), now_marked = List<Allergen>()
  for i, row in rows {
    marks = Allergen.all.map(allergen => plain_mark(bakery, row, allergen))
    former = Allergen.all.map(allergen => plain_mark(baseline, earlier[i], allergen))
    expect row.cells.map(cell => cell.mark) == marks
    if marks != former { affected.push(row.name) }
    once_marked.append(Allergen.all.filter(allergen => former[Int(allergen)] != :untraced))
    now_marked.append(Allergen.all.filter(allergen => marks[Int(allergen)] != :untraced))
    expect said_of(sheet, row, "supplier of") == Allergen.all.flat_map(allergen => {
      plain_warnings(bakery, row, allergen)
        .map(name => "    The supplier of {name} says it may contain {allergen.word()}.")
    })
  }

  expect review.affected(rows, earlier).map(row => row.name) == affected
  listed = Allergen.all.filter(allergen => {
    Int(allergen) < 7 or is_named(bakery, allergen) or once_marked.has(allergen)
  })

  expect columns.arrange(bakery, rows, earlier, []).shown == listed

  // No product comes or goes here, so a mark in the baseline is still a mark or a changed cell.
  hidden = listed.filter(
    allergen => unwanted.has(allergen) and not (now_marked + once_marked).has(allergen)
  )
  arranged = columns.arrange(bakery, rows, earlier, unwanted)
  expect arranged.listed == listed and arranged.hidden == hidden
  expect arranged.shown == listed.filter(allergen => not hidden.has(allergen))

  for id, _ in bakery.stations {
    expect guesses.powders_left_out(bakery, id)
        .map(powder => bakery.pantry[powder].name.lower_ascii())
      == plain_left_out(bakery, id)
  }
}

test "restocked plans have warnings with and without contact, and columns that only the baseline keeps" {
  set_time_limit(120s)
  var cells = List<matrix.Cell>(), kept = 0
  for seed in 0..10 {
    (bakery, baseline) = restocked(u32(seed))
    cells.append(matrix.rows(bakery).flat_map(row => row.cells))
    kept += columns.arrange(bakery, matrix.rows(bakery), matrix.rows(baseline), []).shown[7..]
      .count(allergen => not is_named(bakery, allergen))
  }

  warned = cells.filter(cell => not cell.warnings.is_empty())
  expect warned.any(cell => cell.causes.is_empty())
    and warned.any(cell => not cell.causes.is_empty())
  expect kept > 0
}
