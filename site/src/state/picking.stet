// The fields where she builds a list by typing names: a recipe, and an ingredient's allergens.
import unicode
import widgets/combobox { Option }
import widgets/toasts
import ../rules/allergens { Allergen }
import ../rules/ingredients { IngredientId, Listing }
import ../rules/products { ProductId }
import ./plan
import ./stocking

pub type Field = recipe(ProductId) | allergens(IngredientId, Listing)

// The value of a choice that adds nothing.
const already_listed = "listed"

// Text that isn't recorded yet. Only one field has any, since leaving a field clears it.
data Typing { field: Field, text: Text, has_focus: Bool = true }

var typing: Typing? = none
var clearings = Map<Field, Int>()
var is_button_down = false

pub fn text_in(field: Field) -> Text {
  if @typing is some(typing) and typing.field == field { typing.text } else { "" }
}

pub fn times_cleared(field: Field) -> Int { @clearings.get(field) else 0 }

fn ingredient_option(id: IngredientId) -> Option {
  Option { value: "{Int(id)}", label: plan.saved.pantry[id].name }
}

fn allergen_option(allergen: Allergen) -> Option {
  Option { value: allergen.name, label: allergen.label }
}

fn every_option(field: Field) -> List<Option> {
  match field {
    :recipe(_) => plan.saved.pantry.keys().map(id => ingredient_option(id))
    :allergens(_, _) => Allergen.all.map(allergen_option)
  }
}

pub fn chosen(field: Field) -> List<Option> {
  match field {
    :recipe(id) => plan.saved.products[id].recipe.map(item => ingredient_option(item))
    :allergens(id, listing) => plan.saved.pantry[id].list(listing).map(allergen_option)
  }
}

// The choice that has just this name. It's offered even if the list has it, or else Enter would
// take some longer name in its place.
fn exact(field: Field, text: Str) -> Option? {
  key = unicode.name_key(text)
  named = try every_option(field).first_where(option => unicode.name_key(option.label) == key)
  if not chosen(field).has(named) { return named }
  Option { value: already_listed, label: "{named.label} (already listed)" }
}

// Enter takes the first of these, unless she moves to another.
pub fn offered(field: Field, text: Str) -> List<Option> {
  (key, listed) = (unicode.name_key(text), chosen(field))
  longer = every_option(field).filter(option => {
    name = unicode.name_key(option.label)
    name != key and name.contains(key) and not listed.has(option)
  })

  if exact(field, text) is some(first) { [first] + longer } else { longer }
}

pub fn record(field: Field, options: [Option]) {
  values = options.map(option => option.value).filter(value => value != already_listed)
  match field {
    :recipe(id) => plan.make(:set_recipe(id, values.map(value => ingredient_id(value))))
    :allergens(id, listing) =>
      stocking.set_list(id, listing, values.filter_map(value => Allergen.from_name(value)))
  }
}

fn ingredient_id(value: Str) -> IngredientId {
  IngredientId(value.to_int() else panic("an option's value is an id"))
}

pub fn type_in(field: Field, text: Str) {
  if @typing?.field != field { finish() }
  @typing = if text.is_empty() { none } else { Typing { field, text } }
}

pub fn set_focus(field: Field, has_focus: Bool) {
  if edit @typing is some(typing) and typing.field == field { typing.has_focus = has_focus }
}

// Handles Escape, and an Enter that picked nothing. Returns true if that cleared the field.
pub fn press(key: KeyEvent) -> Bool {
  typed = copy (@typing else return false)
  match key.key {
    "Escape" => clear(typed.field)
    "Enter" => take_or_refuse(typed, offered(typed.field, typed.text).first())
    else => return false
  }

  key.stop_propagation()
  true
}

pub fn leave(field: Field) {
  if @typing?.field == field { finish() }
}

// Records what's typed, if it's an exact name, and otherwise says that it wasn't added.
pub fn finish() {
  left = copy (@typing else return)
  is_in_plan = match left.field {
    :recipe(id) => plan.saved.products.has(id)
    :allergens(id, _) => plan.saved.pantry.has(id)
  }

  take_or_refuse(left, if is_in_plan { exact(left.field, left.text) } else { none })
}

fn take_or_refuse(typed: Typing, choice: Option?) {
  clear(typed.field)
  name = unicode.trim(typed.text)
  if name.is_empty() { return }
  if choice is some(option) {
    record(typed.field, chosen(typed.field) + [option])
  } else {
    toasts.show("“{name}” wasn't added. Pick a name from the list.")
  }
}

fn clear(field: Field) {
  @typing = none
  @clearings.get_or_insert(field, 0) += 1
}

// A click takes the focus as its button goes down. A new mark rearranges the page, and would move
// the click's target, so this waits for the button to come up.
task finish_once_left {
  run while @typing?.has_focus == false and not @is_button_down

  finish()
}

// A tap's "mousedown" comes after its "pointerup", and a disabled button gets no "mouseup".
task follow_button {
  loop {
    await Window.wait_for(["mousedown"])
    @is_button_down = true
    await Window.wait_for(["mouseup", "pointerup", "pointercancel", "contextmenu"])
    @is_button_down = false
  }
}
