// Changes to the pantry. One that's refused gets a notice, which says why.
import unicode
import widgets/toasts
import ../rules/allergens { Allergen }
import ../rules/fresh_ids
import ../rules/ingredients { Ingredient, IngredientId, Listing }
import ../rules/names { Name }
import ../rules/sentences
import ./plan { Attempt }
import ./selection

pub fn add(typed: Str) {
  id = fresh_ids.for_ingredient(plan.saved, plan.baseline)
  name = checked_name(id, typed) else return
  if put(id, Ingredient { name }) == :done { selection.choose(:ingredient(id)) }
}

pub fn rename(id: IngredientId, typed: Str) {
  name = checked_name(id, typed) else return
  put(id, Ingredient { ..plan.saved.pantry[id], name })
}

fn checked_name(id: IngredientId, typed: Str) -> Name? {
  name = Name.of(unicode.trim(typed)) else {
    toasts.show("An ingredient needs a name.")
    return none
  }

  if not plan.saved.is_name_taken(id, name) { return name }
  toasts.show("Another ingredient is already called “{name}”.")
  none
}

pub fn set_list(id: IngredientId, listing: Listing, chosen: [Allergen]) {
  put(id, plan.saved.pantry[id].with_list(listing, chosen))
}

pub fn set_powder(id: IngredientId, is_powder: Bool) {
  ingredient = Ingredient { ..plan.saved.pantry[id], is_powder }
  if put(id, ingredient) == :refused
      and sentences.raised_at(plan.saved, id, plan.baseline) is some(stations) {
    toasts.show("{ingredient.name} has to stay a powder. {stations}")
  }
}

pub fn remove(id: IngredientId) {
  name = copy plan.saved.pantry[id].name
  match plan.make(:remove_ingredient(id, plan.baseline)) {
    :done => toasts.show("Removed {name} from the pantry.")
    :refused => toasts.show(
      "{name} can't be removed. {sentences.ingredient_usage(plan.saved, id, plan.baseline)}"
    )
    :out_of_date => {}
  }
}

fn put(id: IngredientId, ingredient: Ingredient) -> ignorable Attempt {
  plan.make(:put_ingredient(id, ingredient, plan.baseline))
}
