// Small bakeries, whose answers can be worked out by hand, and other helpers that need no page.
import random
import ./bakery { Bakery }
import ./example
import ./grid { Square, X, Y }
import ./ingredients { Ingredient, IngredientId, Staple, ids }
import ./products { ProductId, Step }
import ./stations { Station, StationId }

// These are the small bakery's. The example's own are named in ./example.tests.
pub const mixer = StationId(1)
pub const oven = StationId(2)
pub const grinder = StationId(3)
pub const loaf = ProductId(1)
pub const tart = ProductId(2)

pub fn at(x: X, y: Y) -> Square { Square { x, y } }

pub fn one_of<T: Copy>(edit rng: random.Rng, choices: [T]) -> T { choices[rng.below(choices.size)] }

// The loaf goes straight along the top row, from the mixer to the oven. The grinder is far below.
pub fn small_bakery() -> Bakery {
  var bakery = Bakery()
  bakery.apply(:put_station(mixer, Station { name: "Mixer", kind: :mixer, corner: at(0, 0) }))
  bakery.apply(:put_station(oven, Station { name: "Oven", kind: :oven, corner: at(20, 0) }))
  bakery.apply(:put_station(grinder, Station {
    name: "Grinder",
    kind: :grinder,
    corner: at(10, 10),
    powders: ids([:ground_almonds]),
  }))

  add_product(edit bakery, loaf, [:flour, :salt], [:stop(mixer), :stop(oven)])
  bakery
}

pub fn add_product(edit bakery: Bakery, id: ProductId, recipe: [Staple], route: [Step]) {
  bakery.apply(:name_product(id, if id == loaf { "Loaf" } else { "Tart" }))
  bakery.apply(:set_recipe(id, ids(recipe)))
  bakery.apply(:set_route(id, route))
}

// Adds an ingredient to the pantry, or replaces the one with its name, and returns its id.
pub fn stock(edit bakery: Bakery, ingredient: Ingredient) -> ignorable IngredientId {
  id = bakery.pantry.keys().first_where(other => bakery.pantry[other].name == ingredient.name)
    else IngredientId(100 + bakery.pantry.size)
  bakery.apply(:put_ingredient(id, ingredient, Bakery()))
  id
}

pub fn move(edit bakery: Bakery, id: StationId, corner: Square) {
  bakery.apply(:put_station(id, bakery.stations[id].placed(corner, false)))
}

// The example's floor, and a product with each of these ids on the sourdough's route.
pub fn with_products(ids: [Int]) -> Bakery {
  var bakery = example.fennel_street()
  route = copy bakery.products[example.sourdough_loaf].route
  for id in bakery.products.keys() { bakery.apply(:remove_product(id)) }
  for id in ids {
    bakery.apply(:name_product(ProductId(id), "Bread {id}"))
    bakery.apply(:set_route(ProductId(id), route))
  }

  bakery
}
