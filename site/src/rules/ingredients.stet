// The pantry holds the ingredients, which bring allergens into recipes and dust.
import ./allergens { Allergen }
import ./names { Name }

pub type IngredientId = distinct Int

// `may_contain` is its supplier's warning. A powder is fine enough for a station to raise its dust.
pub data Ingredient {
  name: Name,
  contains: List<Allergen> = [],
  may_contain: List<Allergen> = [],
  is_powder: Bool = false,
} where contains.all(allergen => not may_contain.has(allergen))

pub table Listing | label: Str {
  contains        | "Contains"
  may_contain     | "May contain"
}

pub fn Ingredient.list(self, listing: Listing) -> List<Allergen> {
  if listing == :contains { @contains } else { @may_contain }
}

pub fn Ingredient.has_empty_lists(self) -> Bool { @contains.is_empty() and @may_contain.is_empty() }

// Returns the ingredient with just these allergens on one list. That takes them off the other.
pub fn Ingredient.with_list(self, listing: Listing, chosen: [Allergen]) -> Ingredient {
  claim result.name == @name and result.is_powder == @is_powder
  claim every which: Listing {
    every allergen: Allergen {
      result.list(which).has(allergen)
        == if which == listing {
          chosen.has(allergen)
        } else {
          @list(which).has(allergen) and not chosen.has(allergen)
        }
    }
  }

  // The order is fixed, so that two ingredients which read the same are equal.
  listed = Allergen.all.filter(allergen => chosen.has(allergen))
  match listing {
    :contains => Ingredient {
      ..self,
      contains: listed,
      may_contain: @may_contain.filter(other => not chosen.has(other)),
    }
    :may_contain => Ingredient {
      ..self,
      contains: @contains.filter(other => not chosen.has(other)),
      may_contain: listed,
    }
  }
}

pub type Pantry = Map<IngredientId, Ingredient>

// Every pantry starts with these. Plans that were saved before there was a pantry name them by
// case, so the rows have to stay as they are.
pub table Staple   | label: Name        | contains: List<Allergen> | is_powder: Bool {
  flour            | "Wheat flour"      | [:wheat]                 | true
  spelt            | "Spelt flour"      | [:wheat]                 | true
  ground_almonds   | "Ground almonds"   | [:almond]                | true
  marzipan         | "Marzipan"         | [:almond]                | false
  ground_hazelnuts | "Ground hazelnuts" | [:hazelnut]              | true
  sesame_seeds     | "Sesame seeds"     | [:sesame]                | false
  tahini           | "Tahini"           | [:sesame]                | false
  butter           | "Butter"           | [:milk]                  | false
  cream            | "Cream"            | [:milk]                  | false
  eggs             | "Eggs"             | [:egg]                   | false
  soy_lecithin     | "Soy lecithin"     | [:soy]                   | false
  cocoa            | "Cocoa"            | []                       | false
  pears            | "Pears"            | []                       | false
  salt             | "Salt"             | []                       | false
  sugar            | "Sugar"            | []                       | false
  vanilla          | "Vanilla"          | []                       | false
  yeast            | "Yeast"            | []                       | false
}

pub fn Staple.id(self) -> IngredientId { IngredientId(Int(self)) }

pub fn ids(staples: [Staple]) -> List<IngredientId> { staples.map(staple => staple.id()) }

pub const starting_pantry: Pantry = Map.of(
  Staple.all,
  staple => (
    staple.id(),
    Ingredient { name: staple.label, contains: staple.contains, is_powder: staple.is_powder },
  ),
)

pub fn contains(pantry: Pantry, id: IngredientId, allergen: Allergen) -> Bool {
  pantry.get(id) is some(ingredient) and ingredient.contains.has(allergen)
}

pub fn is_powder(pantry: Pantry, id: IngredientId) -> Bool {
  pantry.get(id) is some(ingredient) and ingredient.is_powder
}

pub fn powders(pantry: Pantry) -> List<IngredientId> {
  pantry.keys().filter(id => is_powder(pantry, id))
}
