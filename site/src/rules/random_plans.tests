// Four ways to change the example at random: `after_moves`, `crowded`, `rearranged` and
// `restocked`. Each reaches cases that the others seldom do.
import random
import ./allergens { Allergen }
import ./bakery { Bakery, Change }
import ./example { ExampleStation, fennel_street }
import ./fixtures { one_of }
import ./grid { Square }
import ./ingredients { Ingredient, IngredientId, Staple }
import ./products { ProductId, Step }
import ./routes
import ./stations { Reach, Station }

pub type ProductIndex = Int where 0 <= it < 6

pub table Powder | staple: Staple {
  flour          | :flour
  spelt          | :spelt
  almond         | :ground_almonds
  hazelnut       | :ground_hazelnuts
}

pub type Move =
  | put(ExampleStation, Square, is_turned: Bool)
  | assume(ExampleStation, Powder, Reach, is_cleaned: Bool)
  | remove(ExampleStation)
  | reroute(ProductIndex, [Square; 3])
  | rewrite(ProductIndex, [Staple; 2])
  | restore

fn change_for(bakery: Bakery, move: Move) -> Change? {
  match move {
    :put(which, corner, is_turned) =>
      :put_station(which.id(), (try bakery.stations.get(which.id())).placed(corner, is_turned))
    :assume(which, powder, reach, is_cleaned) => {
      station = try bakery.stations.get(which.id())
      :put_station(which.id(), Station {
        ..station,
        powders: [powder.staple.id()],
        reach,
        is_cleaned,
      })
    }
    :remove(which) => :remove_station(which.id())
    :reroute(product, clicks) =>
      :set_route(ProductId(product), clicks.map(square => routes.step_at(bakery, square)))
    :rewrite(product, recipe) => :set_recipe(ProductId(product), ingredients.ids(recipe))
    :restore => :restore_floor(fennel_street())
  }
}

// Makes each of the moves that there's room for.
pub fn after_moves(moves: [Move]) -> Bakery {
  var bakery = fennel_street()
  for move in moves {
    bakery.apply(change_for(bakery, move) else continue) catch :no_room { continue }
  }

  bakery
}

// Packs most stations into one corner, where they wall each other in, and bends two routes there.
pub fn crowded(seed: u32) -> Bakery {
  var bakery = fennel_street(), rng = random.new(seed)
  var order: List<ExampleStation> = ExampleStation.all
  rng.shuffle(edit order)
  for which in order[rng.below(6)..] {
    is_turned = rng.below(2) == 0
    for corner in grid.all_squares.sorted_by(square => square.x + square.y) {
      station = bakery.stations[which.id()].placed(corner, is_turned)
      bakery.apply(:put_station(which.id(), station)) catch :no_room { continue }
      break
    }
  }

  for id in [example.sesame_bagel, example.meringue] {
    var route = bakery.products[id].route
    route.insert(rng.below(route.size + 1), :bend(Square.nearest(rng.below(12), rng.below(11))))
    bakery.apply(:set_route(id, route))
  }

  bakery
}

fn put_anywhere(edit bakery: Bakery, edit rng: random.Rng) {
  corner = one_of(edit rng, grid.all_squares)
  move = Move.put(one_of(edit rng, ExampleStation.all), corner, rng.below(2) == 0)
  bakery.apply(change_for(bakery, move) else return) catch :no_room { return }
}

// Returns a plan and its baseline. A few stations have moved since, and one route has been redrawn.
// Every route has a bend, and the new powder at the packing table affects most of the labels.
pub fn rearranged(seed: u32) -> (Bakery, Bakery) {
  var baseline = fennel_street(), rng = random.new(seed)
  for id in baseline.products.keys() {
    var route = baseline.products[id].route
    bend = one_of(edit rng, grid.all_squares)
    route.insert(rng.below(route.size + 1), :bend(bend))
    baseline.apply(:set_route(id, route))
  }

  var bakery = baseline
  for _ in 0..6 { put_anywhere(edit bakery, edit rng) }
  redrawn = ProductId(rng.below(6))
  bakery.apply(
    :set_route(redrawn, bakery.products[redrawn].route + [Step.stop(example.flour_sieve)])
  )
  assumed = Move.assume(:packing, :hazelnut, 0, true)
  bakery.apply(change_for(bakery, assumed) else panic("no station was removed"))
  (bakery, baseline)
}

// A change to the pantry, or to a recipe, a station or a label that depends on it.
fn restocking(bakery: Bakery, baseline: Bakery, edit rng: random.Rng) -> Change {
  item = one_of(edit rng, bakery.pantry.keys())
  (product, id) = (ProductId(rng.below(6)), one_of(edit rng, ExampleStation.all).id())
  var allergens: List<Allergen> = Allergen.all
  rng.shuffle(edit allergens)
  drawn = Ingredient {
    name: "Mix {rng.below(20)}",
    contains: allergens[..rng.below(3)],
    may_contain: allergens[2..2 + rng.below(3)],
    is_powder: rng.below(3) > 0,
  }

  match rng.below(9) {
    0 => :put_ingredient(IngredientId(17 + rng.below(6)), drawn, baseline)
    1 | 2 => :put_ingredient(item, drawn, baseline)
    3 => :remove_ingredient(item, baseline)
    4 => :set_recipe(product, [item, one_of(edit rng, bakery.pantry.keys())])
    5 => :reword(product, allergens[0], :may_contain)
    6 => :remove_station(id)
    else => {
      station = bakery.stations.get(id) else return :restore_floor(baseline)
      powders = ingredients.powders(bakery.pantry).filter(_ => rng.below(3) == 0)
      :put_station(id, Station { ..station, powders })
    }
  }
}

// Returns a plan and its baseline, each with a pantry of its own.
pub fn restocked(seed: u32) -> (Bakery, Bakery) {
  var bakery = fennel_street(), baseline = fennel_street(), rng = random.new(seed)
  for step in 0..40 {
    if step == 25 { baseline = bakery }
    bakery.apply(restocking(bakery, baseline, edit rng)) catch :in_use | :name_taken { continue }
  }

  (bakery, baseline)
}
