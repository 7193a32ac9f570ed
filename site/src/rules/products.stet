// A product has a recipe, a label as it's printed today, and a route across the floor.
import ./allergens { Allergen, Ingredient, Wording }
import ./grid { Square }
import ./names { Name }
import ./stations { StationId }

pub type ProductId = distinct Int

// A stop follows its station wherever that's moved, while a bend stays on its square.
pub type Step = stop(StationId) | bend(Square)

// A route is drawn with two stops or more, but removing a step or a station can leave it fewer.
pub fn is_complete(route: [Step]) -> Bool { route.count(step => step is :stop(_)) >= 2 }

pub data Product {
  name: Name,
  recipe: List<Ingredient> = [],
  label: Map<Allergen, Wording> = Map(),
  route: List<Step> = [],
}

pub fn Product.is_made_with(self, allergen: Allergen) -> Bool {
  claim result == any ingredient in @recipe { ingredient.allergen == allergen }

  @recipe.any(ingredient => ingredient.allergen == allergen)
}

pub fn Product.stops_at(self, station: StationId) -> Bool {
  claim result == any step in @route { step == :stop(station) }

  @route.has(:stop(station))
}

pub fn Product.wording(self, allergen: Allergen) -> Wording {
  claim if @label.has(allergen) { result == @label[allergen] } else { result == :nothing }

  @label.get(allergen) else :nothing
}

pub fn Product.reword(edit self, allergen: Allergen, wording: Wording) {
  // Silence isn't stored, so that two labels which read the same are equal.
  if wording == :nothing { @label.swap_remove(allergen) } else { @label[allergen] = wording }
}
