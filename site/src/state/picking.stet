// The lists that she builds by picking names: a recipe, and an ingredient's allergens. This file
// says what each field offers, and saves what she picks. ./typing has the text that she has typed.
import unicode
import ../rules/allergens { Allergen }
import ../rules/ingredients { IngredientId, Listing }
import ../rules/products { ProductId }
import ./plan
import ./stocking

pub type Field = recipe(ProductId) | allergens(IngredientId, Listing)

// Something that a list can have. `number` is an ingredient's id, or an allergen's position.
pub data Entry { number: Int, name: Text }

fn ingredient_entry(id: IngredientId) -> Entry {
  Entry { number: Int(id), name: plan.saved.pantry[id].name }
}

fn allergen_entry(allergen: Allergen) -> Entry {
  Entry { number: Int(allergen), name: allergen.label }
}

fn every_entry(field: Field) -> List<Entry> {
  match field {
    :recipe(_) => plan.saved.pantry.keys().map(id => ingredient_entry(id))
    :allergens(_, _) => Allergen.all.map(allergen_entry)
  }
}

pub fn listed(field: Field) -> List<Entry> {
  match field {
    :recipe(id) => plan.saved.products[id].recipe.map(item => ingredient_entry(item))
    :allergens(id, listing) => plan.saved.pantry[id].list(listing).map(allergen_entry)
  }
}

// Undo or another tab may have taken away the field's product or ingredient.
pub fn is_in_plan(field: Field) -> Bool {
  match field {
    :recipe(id) => plan.saved.products.has(id)
    :allergens(id, _) => plan.saved.pantry.has(id)
  }
}

// The entry that has just this name, ignoring case and outer spaces.
pub fn exact(field: Field, text: Str) -> Entry? {
  key = unicode.name_key(text)
  every_entry(field).first_where(entry => unicode.name_key(entry.name) == key)
}

// Enter takes the first of these, unless she moves to another. So an exact name is offered even if
// the list has it, or else Enter would take some longer name in its place.
pub fn offered(field: Field, text: Str) -> List<Entry> {
  (key, present) = (unicode.name_key(text), listed(field))
  longer = every_entry(field).filter(entry => {
    name = unicode.name_key(entry.name)
    name != key and name.contains(key) and not present.has(entry)
  })

  if exact(field, text) is some(first) { [first] + longer } else { longer }
}

pub fn add(field: Field, added: Entry) {
  record(field, listed(field).map(entry => entry.number) + [added.number])
}

// Saves the list with these entries, each of them once.
pub fn record(field: Field, numbers: [Int]) {
  once = Set.of(numbers).keys()
  match field {
    :recipe(id) => plan.make(:set_recipe(id, once.map(number => IngredientId(number))))
    :allergens(id, listing) =>
      stocking.set_list(id, listing, once.map(number => Allergen.all[number]))
  }
}
