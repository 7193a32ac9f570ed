// A product has a recipe, a label as it's printed today, and a route across the floor.
import json { Json }
import ./allergens { Allergen, Wording }
import ./grid { Square }
import ./ingredients { IngredientId, Pantry, Staple }
import ./names { Name }
import ./stations { StationId }

pub type ProductId = distinct Int

// A stop follows its station wherever that's moved, while a bend stays on its square.
pub type Step = stop(StationId) | bend(Square)

// A route is drawn with two stops or more, but removing a step or a station can leave it fewer.
pub fn is_complete(route: [Step]) -> Bool { route.count(step => step is :stop(_)) >= 2 }

pub data Product {
  name: Name,
  recipe: List<IngredientId> = [],
  label: Map<Allergen, Wording> = Map(),
  route: List<Step> = [],
}

pub Product is Json {
  version = 2
  fn upgrade(take old: ProductV1) -> Product {
    Product {
      name: old.name,
      recipe: ingredients.ids(old.recipe),
      label: old.label,
      route: old.route,
    }
  }
}

// A product as it was saved before there was a pantry.
data ProductV1 {
  name: Name,
  recipe: List<Staple> = [],
  label: Map<Allergen, Wording> = Map(),
  route: List<Step> = [],
}

pub ProductV1 is Json

pub fn Product.is_made_with(self, pantry: Pantry, allergen: Allergen) -> Bool {
  claim result == any id in @recipe { pantry.has(id) and pantry[id].contains.has(allergen) }

  @recipe.any(id => ingredients.contains(pantry, id, allergen))
}

// The ingredients of the recipe whose suppliers say that they may contain an allergen.
pub fn Product.supplier_warnings(self, pantry: Pantry, allergen: Allergen) -> List<IngredientId> {
  claim every id: IngredientId {
    result.has(id) == (@recipe.has(id) and pantry.has(id) and pantry[id].may_contain.has(allergen))
  }

  @recipe.filter(id => pantry.get(id) is some(ingredient) and ingredient.may_contain.has(allergen))
}

pub fn Product.stops_at(self, station: StationId) -> Bool {
  claim result == any step in @route { step == :stop(station) }

  @route.has(:stop(station))
}

pub fn Product.wording(self, allergen: Allergen) -> Wording {
  claim if @label.has(allergen) { result == @label[allergen] } else { result == :nothing }

  @label.get(allergen) else :nothing
}

pub fn Product.reword(edit self, allergen: Allergen, wording: Wording) {
  // Silence isn't stored, so that two labels which read the same are equal.
  if wording == :nothing { @label.swap_remove(allergen) } else { @label[allergen] = wording }
}
