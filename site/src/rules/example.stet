// Fennel Street Bakery, which is invented. Bread is made along the top wall and cakes along the
// bottom, with the almond grinder awkwardly in between.
import ./allergens { Allergen }
import ./bakery { Bakery }
import ./grid { Square, X, Y }
import ./ingredients { Staple }
import ./names { Name }
import ./products { ProductId, Step }
import ./stations { Kind, Reach, Station, StationId }

table Place | title: Name | kind: Kind | x: X | y: Y | powders: List<Staple> | reach: Reach
    | is_cleaned: Bool {
  sieve        | "Flour sieve"    | :sieve   | 1  | 1  | [:flour]            | 2 | true
  spiral       | "Spiral mixer"   | :mixer   | 5  | 1  | [:flour]            | 2 | false
  bread_bench  | "Bread bench"    | :bench   | 9  | 1  | [:flour]            | 1 | false
  deck_oven    | "Deck oven"      | :oven    | 15 | 1  | []                  | 2 | true
  bread_rack   | "Bread rack"     | :rack    | 20 | 1  | []                  | 2 | false
  pastry_bench | "Pastry bench"   | :bench   | 1  | 6  | [:flour]            | 1 | true
  grinder      | "Almond grinder" | :grinder | 10 | 8  | [:ground_almonds]   | 4 | false
  pastry_rack  | "Pastry rack"    | :rack    | 17 | 7  | []                  | 2 | false
  packing      | "Packing table"  | :packing | 21 | 9  | []                  | 2 | true
  whisk        | "Egg whisk"      | :mixer   | 1  | 10 | []                  | 2 | false
  cake_mixer   | "Cake mixer"     | :mixer   | 3  | 13 | [:ground_hazelnuts] | 1 | false
  cake_bench   | "Cake bench"     | :bench   | 8  | 13 | []                  | 2 | false
  cake_oven    | "Cake oven"      | :oven    | 15 | 13 | []                  | 2 | true
  cake_rack    | "Cake rack"      | :rack    | 20 | 13 | []                  | 2 | false
}

// The labels declare each recipe correctly. `warnings` is what they say that it may contain.
data Line { name: Name, recipe: List<Staple>, warnings: List<Allergen>, route: List<Step> }

const lines: List<Line> = [
  Line {
    name: "Sourdough loaf",
    recipe: [:flour, :salt],
    warnings: [:sesame],
    route: stops([:sieve, :spiral, :bread_bench, :deck_oven, :bread_rack, :packing]),
  },
  Line {
    name: "Sesame bagel",
    recipe: [:flour, :sesame_seeds, :yeast, :salt],
    warnings: [],
    route: stops([:sieve, :spiral, :bread_bench, :deck_oven, :bread_rack, :packing]),
  },
  Line {
    name: "Croissant",
    recipe: [:flour, :butter, :eggs, :yeast],
    warnings: [],
    route: stops([:sieve, :pastry_bench, :deck_oven, :pastry_rack, :packing]),
  },
  Line {
    name: "Frangipane tart",
    recipe: [:flour, :ground_almonds, :butter, :eggs, :pears],
    warnings: [:hazelnut],
    route: stops([:sieve, :pastry_bench, :grinder, :cake_bench, :cake_oven, :cake_rack, :packing]),
  },
  Line {
    name: "Hazelnut torte",
    recipe: [:ground_hazelnuts, :butter, :eggs, :cocoa, :soy_lecithin],
    warnings: [:wheat, :almond],
    route: stops([:cake_mixer, :cake_bench, :cake_oven, :cake_rack, :packing]),
  },
  Line {
    name: "Meringue",
    recipe: [:eggs, :sugar, :vanilla],
    warnings: [:almond, :milk],
    route: stops([:whisk, :cake_oven, :pastry_rack, :packing]),
  },
]

fn Place.id(self) -> StationId { StationId(Int(self)) }

fn stops(places: [Place]) -> List<Step> { places.map(place => Step.stop(place.id())) }

pub fn fennel_street() -> Bakery {
  var bakery = Bakery()
  for place in Place.all {
    add_place(edit bakery, place) catch _ { panic("the example's stations overlap") }
  }

  for index, line in lines {
    add_line(edit bakery, ProductId(index), line) catch _ { panic("every place is on the floor") }
  }

  bakery
}

fn add_place(edit bakery: Bakery, place: Place) {
  station = Station {
    name: place.title,
    kind: place.kind,
    corner: Square { x: place.x, y: place.y },
    powders: ingredients.ids(place.powders),
    reach: place.reach,
    is_cleaned: place.is_cleaned,
  }

  bakery.apply(:put_station(place.id(), station))
}

fn add_line(edit bakery: Bakery, id: ProductId, line: Line) {
  bakery.apply(:name_product(id, line.name))
  bakery.apply(:set_recipe(id, ingredients.ids(line.recipe)))
  bakery.apply(:set_route(id, line.route))
  for allergen in line.warnings { bakery.apply(:reword(id, allergen, :may_contain)) }
  for allergen in line.recipe.flat_map(staple => staple.contains) {
    bakery.apply(:reword(id, allergen, :contains))
  }
}
