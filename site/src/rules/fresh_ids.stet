// Ids for what she adds. An id from the baseline isn't reused, or the newcomer would be taken for
// something that she has removed since.
import ./bakery { Bakery }
import ./ingredients { IngredientId, Staple }
import ./lanes { Lane }
import ./products { ProductId }
import ./stations { StationId }

fn next_after(used: [Int]) -> Int {
  claim every number in used { number < result }

  (used.max() else 0) + 1
}

pub fn for_station(bakery: Bakery, baseline: Bakery) -> StationId {
  used = bakery.stations.keys() + baseline.stations.keys()
  StationId(next_after(used.map(id => Int(id))))
}

// A product's id also sets its lane, so this passes over those whose lanes are taken.
pub fn for_product(bakery: Bakery, baseline: Bakery, taken: [Lane]) -> ProductId {
  used = bakery.products.keys() + baseline.products.keys()
  lanes.id_for_spare_lane(next_after(used.map(id => Int(id))), taken)
}

// Nor is a staple's id reused, or a new sieve or grinder would raise the new ingredient's dust.
pub fn for_ingredient(bakery: Bakery, baseline: Bakery) -> IngredientId {
  used = bakery.pantry.keys() + baseline.pantry.keys() + ingredients.ids(Staple.all)
  IngredientId(next_after(used.map(id => Int(id))))
}
