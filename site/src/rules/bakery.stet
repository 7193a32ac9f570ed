// The whole plan, and every way to change it.
import json { Json }
import unicode
import ./allergens { Allergen, Wording }
import ./grid { Area, Square }
import ./ingredients { Ingredient, IngredientId, Pantry }
import ./names { Name }
import ./products { Product, ProductId, Step }
import ./stations { Station, StationId }

pub type Bakery {
  pub readonly stations: Map<StationId, Station> = Map(),
  pub readonly products: Map<ProductId, Product> = Map(),
  pub readonly pantry: Pantry = ingredients.starting_pantry,
}
  // No two stations stand on the same square.
  // allow(slow-guard): Fewer than a hundred stations fit on the floor.
  claim every a, first in @stations {
    every b, second in @stations { a == b or not first.area().overlaps(second.area()) }
  }
  // A route only stops at stations that are on the floor.
  // allow(slow-guard): This looks at each step of each route once.
  claim every _, product in @products { can_follow(product.route, @stations) }
  // A recipe only uses what's in the pantry, and a station only raises dust from its powders.
  // allow(slow-guard): This looks at each item of each recipe once.
  claim every _, product in @products { can_make(product.recipe, @pantry) }
  // allow(slow-guard): This looks at each powder of each station once.
  claim every _, station in @stations { can_raise(station.powders, @pantry) }

pub Bakery is Json

// With a new id, `put_station`, `name_product` and `put_ingredient` each add one. A change to the
// pantry is given the baseline, since putting the floor back can bring back a station's dust.
pub type Change =
  | put_station(StationId, Station)
  | remove_station(StationId)
  | restore_floor(Bakery)
  | name_product(ProductId, Name)
  | remove_product(ProductId)
  | set_recipe(ProductId, List<IngredientId>)
  | set_route(ProductId, List<Step>)
  | reword(ProductId, Allergen, Wording)
  | put_ingredient(IngredientId, Ingredient, baseline: Bakery)
  | remove_ingredient(IngredientId, baseline: Bakery)

pub type Refusal =
  | no_room
  | no_such_station
  | no_such_product
  | no_such_ingredient
  | name_taken
  | in_use

pub fn Bakery.new() -> Bakery { Bakery {} }

fn can_follow(route: [Step], stations: Map<StationId, Station>) -> Bool {
  route.all(step => is_on_floor(step, stations))
}

fn can_make(recipe: [IngredientId], pantry: Pantry) -> Bool { recipe.all(id => pantry.has(id)) }

fn can_raise(powders: [IngredientId], pantry: Pantry) -> Bool {
  powders.all(id => ingredients.is_powder(pantry, id))
}

pub fn is_on_floor(step: Step, stations: Map<StationId, Station>) -> Bool {
  if step is :stop(id) { stations.has(id) } else { true }
}

pub fn Bakery.station_at(self, square: Square) -> StationId? {
  claim every id, station in @stations { (result == id) == station.stands_on(square) }
  claim if result is some(id) { @stations.has(id) }

  for id, station in @stations {
    if station.area().has(square) { return id }
  }

  none
}

// Whether the station with this id could stand in the area.
pub fn Bakery.has_room(self, id: StationId, area: Area) -> Bool {
  claim result == every other_id, other in @stations {
    other_id == id or not any square: Square { other.stands_on(square) and area.has(square) }
  }

  @stations.all((other_id, other) => other_id == id or not other.area().overlaps(area))
}

// Whether an ingredient other than this one has the name, ignoring case and outer spaces.
pub fn Bakery.is_name_taken(self, id: IngredientId, name: Str) -> Bool {
  @pantry.any(
    (other_id, other) => other_id != id and unicode.name_key(other.name) == unicode.name_key(name)
  )
}

// The products whose recipes use an ingredient.
pub fn Bakery.made_with(self, ingredient: IngredientId) -> List<ProductId> {
  claim every id: ProductId {
    result.has(id) == (@products.get(id) is some(product) and product.recipe.has(ingredient))
  }

  @products.keys().filter(id => @products[id].recipe.has(ingredient))
}

// The stations that raise a powder's dust.
pub fn Bakery.raising(self, powder: IngredientId) -> List<StationId> {
  claim every id: StationId {
    result.has(id) == (@stations.get(id) is some(station) and station.powders.has(powder))
  }

  @stations.keys().filter(id => @stations[id].powders.has(powder))
}

// The baseline's stations that have been removed, and would come back raising a powder's dust.
pub fn Bakery.would_raise(self, powder: IngredientId, baseline: Bakery) -> List<StationId> {
  claim every id: StationId {
    result.has(id) == (not @stations.has(id) and @comes_back_raising(id, powder, baseline))
  }

  if not ingredients.is_powder(@pantry, powder) { return [] }
  baseline.raising(powder).filter(id => not @stations.has(id))
}

spec fn Bakery.comes_back_raising(
  self,
  id: StationId,
  powder: IngredientId,
  baseline: Bakery,
) -> Bool {
  @station_after(:restore_floor(baseline), id) is some(station) and station.powders.has(powder)
}

// Whether any station raises a powder's dust, now or once the floor is put back.
fn Bakery.is_raised(self, powder: IngredientId, baseline: Bakery) -> Bool {
  claim result
    == ((any _, station in @stations { station.powders.has(powder) })
      or any id: StationId { @comes_back_raising(id, powder, baseline) })

  not @raising(powder).is_empty() or not @would_raise(powder, baseline).is_empty()
}

spec fn Bakery.allows(self, change: Change) -> Bool {
  match change {
    :put_station(id, station) => @has_room(id, station.area())
      and every powder in station.powders { @pantry.has(powder) and @pantry[powder].is_powder }
    :set_route(id, route) => @products.has(id) and every stop: StationId {
      if route.has(:stop(stop)) { @stations.has(stop) }
    }
    :set_recipe(id, recipe) => @products.has(id) and every item in recipe { @pantry.has(item) }
    :reword(id, _, _) => @products.has(id)
    :put_ingredient(id, ingredient, baseline) => (ingredient.is_powder
        or not @is_raised(id, baseline))
      and every other_id, other in @pantry {
        other_id == id or unicode.name_key(other.name) != unicode.name_key(ingredient.name)
      }
    :remove_ingredient(id, baseline) => not @is_raised(id, baseline)
      and every _, product in @products { not product.recipe.has(id) }
    :remove_station(_) | :restore_floor(_) | :name_product(_, _) | :remove_product(_) => true
  }
}

spec fn Bakery.station_after(self, change: Change, id: StationId) -> Station? {
  match change {
    :put_station(put, station) if put == id => station
    :remove_station(removed) if removed == id => none
    :restore_floor(earlier) => {
      former = try earlier.stations.get(id)
      if @stations.get(id) is some(station) {
        station.put_back(former)
      } else {
        former.stocked_from(@pantry)
      }
    }
    else => @stations.get(id)
  }
}

spec fn Bakery.ingredient_after(self, change: Change, id: IngredientId) -> Ingredient? {
  match change {
    :put_ingredient(put, ingredient, _) if put == id => ingredient
    :remove_ingredient(removed, _) if removed == id => none
    else => @pantry.get(id)
  }
}

spec fn Bakery.has_product_after(self, change: Change, id: ProductId) -> Bool {
  match change {
    :name_product(named, _) if named == id => true
    :remove_product(removed) if removed == id => false
    else => @products.has(id)
  }
}

// Whether a product is as it should be after the change.
spec fn follows(change: Change, id: ProductId, was: Product, now: Product) -> Bool {
  match change {
    :name_product(named, name) if named == id => now == Product { ..was, name }
    :set_recipe(named, recipe) if named == id => now == Product { ..was, recipe }
    :set_route(named, route) if named == id => now == Product { ..was, route }
    :reword(named, reworded, wording) if named == id => now == Product { ..was, label: now.label }
      and every allergen: Allergen {
        now.wording(allergen) == if allergen == reworded { wording } else { was.wording(allergen) }
      }
    :remove_station(removed) => now == Product { ..was, route: now.route }
      and now.route == was.route.filter(step => step != :stop(removed))
    :restore_floor(earlier) => now == Product { ..was, route: now.route }
      and if earlier.products.get(id) is some(former) {
        now.route == former.route
      } else {
        now.route == was.route.filter(step => is_on_floor(step, earlier.stations))
      }
    else => now == was
  }
}

pub fn Bakery.apply(edit self, change: Change) {
  claim succeeds == (old self).allows(change)
  claim if fails { identical(self, old self) }

  // A change does what it says, and every other station, stop, recipe, label and ingredient stays
  // as it was.
  claim if succeeds {
    every id: IngredientId { @pantry.get(id) == (old self).ingredient_after(change, id) }
  }

  claim if succeeds {
    every id: StationId { @stations.get(id) == (old self).station_after(change, id) }
  }

  claim if succeeds {
    every id: ProductId {
      @products.has(id) == (old self).has_product_after(change, id)
    }
  }

  claim if succeeds {
    every id, product in @products {
      follows(change, id, (old @products).get(id) else Product { name: product.name }, product)
    }
  }

  match change {
    :put_station(id, station) => {
      if not @has_room(id, station.area()) { fail Refusal.no_room }
      if not can_raise(station.powders, @pantry) { fail Refusal.no_such_ingredient }
      @stations[id] = station
    }
    :remove_station(id) => @remove_station(id)
    :restore_floor(earlier) => @restore_floor(earlier)
    :name_product(id, name) => @products.get_or_insert(id, Product { name }).name = name
    :remove_product(id) => @products.retain((other, _) => other != id)
    :set_recipe(id, recipe) => {
      if not can_make(recipe, @pantry) { fail Refusal.no_such_ingredient }
      edit product = @products.get(id) else fail Refusal.no_such_product
      product.recipe = recipe
    }
    :set_route(id, route) => {
      if not can_follow(route, @stations) { fail Refusal.no_such_station }
      edit product = @products.get(id) else fail Refusal.no_such_product
      product.route = route
    }
    :reword(id, allergen, wording) => {
      edit product = @products.get(id) else fail Refusal.no_such_product
      product.reword(allergen, wording)
    }
    :put_ingredient(id, ingredient, baseline) => {
      if @is_name_taken(id, ingredient.name) { fail Refusal.name_taken }
      if not ingredient.is_powder and @is_raised(id, baseline) { fail Refusal.in_use }
      @pantry[id] = ingredient
    }
    :remove_ingredient(id, baseline) => {
      if not @made_with(id).is_empty() or @is_raised(id, baseline) { fail Refusal.in_use }
      @pantry.retain((other, _) => other != id)
    }
  }
}

// The page makes every change through this, so it has to promise what `apply` does.
pub fn Bakery.after(self, change: Change) -> Bakery {
  claim succeeds == @allows(change)
  claim if succeeds {
    every id: IngredientId { result.pantry.get(id) == @ingredient_after(change, id) }
  }

  claim if succeeds {
    every id: StationId { result.stations.get(id) == @station_after(change, id) }
  }

  claim if succeeds {
    every id: ProductId { result.products.has(id) == @has_product_after(change, id) }
  }

  claim if succeeds {
    every id, product in result.products {
      follows(change, id, @products.get(id) else Product { name: product.name }, product)
    }
  }

  var changed = self
  changed.apply(change)
  changed
}

// The routes that stopped there go straight on to their next step.
fn Bakery.remove_station(edit self, id: StationId) {
  for _, edit product in @products { product.route.retain(step => step != :stop(id)) }
  @stations.retain((other, _) => other != id)
}

// Brings back the stations and the routes, and keeps today's pantry, assumptions, recipes and
// labels.
fn Bakery.restore_floor(edit self, earlier: Bakery) {
  @stations = @stations_put_back(earlier)
  for id, edit product in @products {
    if earlier.products.get(id) is some(former) { product.route = former.route }
    product.route.retain(step => is_on_floor(step, earlier.stations))
  }
}

fn Bakery.stations_put_back(self, earlier: Bakery) -> Map<StationId, Station> {
  claim every id: StationId {
    result.get(id) == @station_after(:restore_floor(earlier), id)
  }

  claim every id: StationId { result.has(id) == earlier.stations.has(id) }

  var restored = Map<StationId, Station>()
  for id, former in earlier.stations {
    invariant every other: StationId {
      restored.get(other)
        == if _rest.has(other) { none } else { @station_after(:restore_floor(earlier), other) }
    }

    restored[id] = if @stations.get(id) is some(station) {
      station.put_back(former)
    } else {
      former.stocked_from(@pantry)
    }
  }

  restored
}
