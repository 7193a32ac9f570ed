// The fields where she builds a list by typing names: a recipe, and an ingredient's allergens.
import unicode
import widgets/combobox { Option }
import ../rules/allergens { Allergen }
import ../rules/ingredients { IngredientId, Listing }
import ../rules/products { ProductId }
import ./plan
import ./stocking

pub type Field = recipe(ProductId) | allergens(IngredientId, Listing)

// The value of a choice that adds nothing.
const already_listed = "listed"

fn ingredient_option(id: IngredientId) -> Option {
  Option { value: "{Int(id)}", label: plan.saved.pantry[id].name }
}

fn allergen_option(allergen: Allergen) -> Option {
  Option { value: allergen.name, label: allergen.label }
}

fn every_option(field: Field) -> List<Option> {
  match field {
    :recipe(_) => plan.saved.pantry.keys().map(id => ingredient_option(id))
    :allergens(_, _) => Allergen.all.map(allergen_option)
  }
}

pub fn chosen(field: Field) -> List<Option> {
  match field {
    :recipe(id) => plan.saved.products[id].recipe.map(item => ingredient_option(item))
    :allergens(id, listing) => plan.saved.pantry[id].list(listing).map(allergen_option)
  }
}

// The choice that has just this name. It's offered even if the list has it, or else Enter would
// take some longer name in its place.
fn exact(field: Field, text: Str) -> Option? {
  key = unicode.name_key(text)
  named = try every_option(field).first_where(option => unicode.name_key(option.label) == key)
  if not chosen(field).has(named) { return named }
  Option { value: already_listed, label: "{named.label} (already listed)" }
}

// Enter takes the first of these, unless she moves to another.
pub fn offered(field: Field, text: Str) -> List<Option> {
  (key, listed) = (unicode.name_key(text), chosen(field))
  longer = every_option(field).filter(option => {
    name = unicode.name_key(option.label)
    name != key and name.contains(key) and not listed.has(option)
  })

  if exact(field, text) is some(first) { [first] + longer } else { longer }
}

pub fn record(field: Field, options: [Option]) {
  values = options.map(option => option.value).filter(value => value != already_listed)
  match field {
    :recipe(id) => plan.make(:set_recipe(id, values.map(value => ingredient_id(value))))
    :allergens(id, listing) =>
      stocking.set_list(id, listing, values.filter_map(value => Allergen.from_name(value)))
  }
}

fn ingredient_id(value: Str) -> IngredientId {
  IngredientId(value.to_int() else panic("an option's value is an id"))
}
