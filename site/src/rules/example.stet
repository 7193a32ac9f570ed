// Fennel Street Bakery, which is invented. Bread is made along the top wall and cakes along the
// bottom, with the almond grinder awkwardly in between.
import ./allergens { Allergen }
import ./bakery { Bakery }
import ./grid { Square, X, Y }
import ./ingredients { Staple }
import ./names { Name }
import ./products { ProductId, Step }
import ./stations { Kind, Reach, Station, StationId }

pub table ExampleStation | title: Name | kind: Kind | x: X | y: Y | powders: List<Staple>
    | reach: Reach | is_cleaned: Bool {
  sieve        | "Flour sieve"    | :sieve   | 1  | 1  | [:flour]            | 2 | true
  spiral       | "Spiral mixer"   | :mixer   | 5  | 1  | [:flour]            | 2 | false
  bread_bench  | "Bread bench"    | :bench   | 9  | 1  | [:flour]            | 1 | false
  deck_oven    | "Deck oven"      | :oven    | 15 | 1  | []                  | 2 | true
  bread_rack   | "Bread rack"     | :rack    | 20 | 1  | []                  | 2 | false
  pastry_bench | "Pastry bench"   | :bench   | 1  | 6  | [:flour]            | 1 | true
  grinder      | "Almond grinder" | :grinder | 10 | 8  | [:ground_almonds]   | 4 | false
  pastry_rack  | "Pastry rack"    | :rack    | 17 | 7  | []                  | 2 | false
  packing      | "Packing table"  | :packing | 21 | 9  | []                  | 2 | true
  whisk        | "Egg whisk"      | :mixer   | 1  | 10 | []                  | 2 | false
  cake_mixer   | "Cake mixer"     | :mixer   | 3  | 13 | [:ground_hazelnuts] | 1 | false
  cake_bench   | "Cake bench"     | :bench   | 8  | 13 | []                  | 2 | false
  cake_oven    | "Cake oven"      | :oven    | 15 | 13 | []                  | 2 | true
  cake_rack    | "Cake rack"      | :rack    | 20 | 13 | []                  | 2 | false
}

// The labels declare each recipe correctly. `may_contain` is the rest of what they say.
data ExampleProduct {
  name: Name,
  recipe: List<Staple>,
  may_contain: List<Allergen>,
  route: List<Step>,
}

const example_products: List<ExampleProduct> = [
  ExampleProduct {
    name: "Sourdough loaf",
    recipe: [:flour, :salt],
    may_contain: [:sesame],
    route: stops([:sieve, :spiral, :bread_bench, :deck_oven, :bread_rack, :packing]),
  },
  ExampleProduct {
    name: "Sesame bagel",
    recipe: [:flour, :sesame_seeds, :yeast, :salt],
    may_contain: [],
    route: stops([:sieve, :spiral, :bread_bench, :deck_oven, :bread_rack, :packing]),
  },
  ExampleProduct {
    name: "Croissant",
    recipe: [:flour, :butter, :eggs, :yeast],
    may_contain: [],
    route: stops([:sieve, :pastry_bench, :deck_oven, :pastry_rack, :packing]),
  },
  ExampleProduct {
    name: "Frangipane tart",
    recipe: [:flour, :ground_almonds, :butter, :eggs, :pears],
    may_contain: [:hazelnut],
    route: stops([:sieve, :pastry_bench, :grinder, :cake_bench, :cake_oven, :cake_rack, :packing]),
  },
  ExampleProduct {
    name: "Hazelnut torte",
    recipe: [:ground_hazelnuts, :butter, :eggs, :cocoa, :soy_lecithin],
    may_contain: [:wheat, :almond],
    route: stops([:cake_mixer, :cake_bench, :cake_oven, :cake_rack, :packing]),
  },
  ExampleProduct {
    name: "Meringue",
    recipe: [:eggs, :sugar, :vanilla],
    may_contain: [:almond, :milk],
    route: stops([:whisk, :cake_oven, :pastry_rack, :packing]),
  },
]

pub fn ExampleStation.id(self) -> StationId { StationId(Int(self)) }

fn stops(route: [ExampleStation]) -> List<Step> { route.map(stop => Step.stop(stop.id())) }

pub fn fennel_street() -> Bakery {
  var bakery = Bakery()
  for entry in ExampleStation.all {
    add_station(edit bakery, entry) catch _ { panic("the example's stations overlap") }
  }

  for index, product in example_products {
    add_product(edit bakery, ProductId(index), product) catch _ {
      panic("every stop is on the floor")
    }
  }

  bakery
}

fn add_station(edit bakery: Bakery, entry: ExampleStation) {
  station = Station {
    name: entry.title,
    kind: entry.kind,
    corner: Square { x: entry.x, y: entry.y },
    powders: ingredients.ids(entry.powders),
    reach: entry.reach,
    is_cleaned: entry.is_cleaned,
  }

  bakery.apply(:put_station(entry.id(), station))
}

fn add_product(edit bakery: Bakery, id: ProductId, product: ExampleProduct) {
  bakery.apply(:name_product(id, product.name))
  bakery.apply(:set_recipe(id, ingredients.ids(product.recipe)))
  bakery.apply(:set_route(id, product.route))
  for allergen in product.may_contain { bakery.apply(:reword(id, allergen, :may_contain)) }
  for allergen in product.recipe.flat_map(staple => staple.contains) {
    bakery.apply(:reword(id, allergen, :contains))
  }
}
