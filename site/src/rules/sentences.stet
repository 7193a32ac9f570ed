// Puts the findings into words. They report contact, and never give a verdict on a product.
import unicode
import ./allergens { Allergen, Wording }
import ./bakery { Bakery }
import ./contact { Cause }
import ./guesses
import ./ingredients { Ingredient, IngredientId }
import ./matrix { Cell, Row }
import ./products { Product, Step }
import ./review
import ./routes
import ./stations { StationId }
import ./tracing

pub const caveat =
  "Contact follows from your assumptions. An empty cell doesn't rule an allergen out."

pub const no_column = "An allergen with no column isn't ruled out."

pub const method = "Each square is 0.5 m. A product carries its whole recipe to every stop, and "
  + "finds a short way round any station in its path. Contact isn't passed on a second time, and "
  + "hands, tools and drafts aren't modeled. A supplier's warning isn't passed on by sharing or dust."

pub table label_says(wording: Wording) -> Str {
  :nothing     => "the label says nothing"
  :may_contain => "the label says “may contain”"
  :contains    => "the label says “contains”"
}

// A cell's mark, with a possible one told apart by whether it has any contact.
type Basis = in_recipe | contact | supplier | untraced

fn basis(cell: Cell) -> Basis {
  match cell.mark {
    :in_recipe => :in_recipe
    :possible => if cell.has_contact_mark() { :contact } else { :supplier }
    :untraced => :untraced
  }
}

pub fn summary(cell: Cell) -> Text {
  found = match basis(cell) {
    :in_recipe => "in the recipe"
    :contact if cell.supplier_warnings.is_empty() => "possible contact"
    :contact => "possible contact and a supplier's warning"
    :supplier => "a supplier's warning"
    :untraced => "no contact traced"
  }

  "{found}, and {label_says(cell.wording)}"
}

fn movement(allergen: Allergen, was: Basis, now: Basis) -> Text {
  (be, have) = if allergen.is_plural() { ("are", "have") } else { ("is", "has") }
  match (was, now) {
    (:in_recipe, :in_recipe) => "{be} in the recipe"
    (_, :in_recipe) => "{be} now in the recipe"
    (:in_recipe, :contact) => "{have} left the recipe, but contact is possible"
    (:in_recipe, :supplier) => "{have} left the recipe, but {have} a supplier's warning"
    (:in_recipe, :untraced) => "{have} left the recipe"
    (:untraced, :contact) => "contact is now possible"
    (_, :contact) => "contact is possible"
    (:untraced, :supplier) => "now {have} a supplier's warning"
    (_, :supplier) => "{have} a supplier's warning"
    (:contact, :untraced) => "contact is no longer traced"
    (:supplier, :untraced) => "no longer {have} a supplier's warning"
    (:untraced, :untraced) => "contact isn't traced"
  }
}

// Why a label needs another look. `earlier` is the baseline's matrix.
pub fn reason(earlier: [Row], row: Row, cell: Cell) -> Text {
  former = review.cell_in(earlier, row.id, cell.allergen)
  was = if former is some(found) { basis(found) } else { :untraced }
  "{cell.allergen.label} {movement(cell.allergen, was, basis(cell))}, and {label_says(cell.wording)}."
}

// Joins words as in "wheat, milk and egg".
pub fn listed(words: [Text]) -> Text {
  if words.size < 2 { return words.join("") }
  "{words[..words.size - 1].join(", ")} and {words[words.size - 1]}"
}

pub fn allergen_names(list: [Allergen]) -> Text {
  listed(list.map(allergen => "{allergen.word()}"))
}

// Names the hidden columns, if there are any.
pub fn hidden(list: [Allergen]) -> Text? {
  if list.is_empty() { none } else { "Hidden: {allergen_names(list)}." }
}

pub fn step(bakery: Bakery, shown: Step) -> Text {
  match shown {
    :stop(id) => bakery.stations[id].name
    :bend(_) => routes.square_of(bakery, shown).name()
  }
}

pub fn finding(bakery: Bakery, row: Row, cell: Cell) -> Text {
  count = cell.causes.size
  match basis(cell) {
    :in_recipe => {
      sources = bakery.products[row.id].recipe.filter(
        item => ingredients.contains(bakery.pantry, item, cell.allergen)
      )
      names = ingredient_names(bakery, sources)
      besides = if count > 0 { " It could also arrive by contact:" } else { "" }
      "It's in the recipe, as {names}. No move can change that.{besides}"
    }
    :contact if not cell.supplier_warnings.is_empty() => "Contact is possible, and is lit on the plan. A supplier also warns of it, so no move can clear the mark."
    :contact if count == 1 => "Contact is possible. Its one cause is lit on the plan."
    :contact => "Contact is possible. The mark stays until the last of its {count} causes is gone."
    :supplier =>
      "A supplier warns of it, so no move can clear the mark. Nothing is lit on the plan."
    :untraced => "No contact is traced under your assumptions. That doesn't rule it out."
  }
}

pub fn supplier_warnings(bakery: Bakery, cell: Cell) -> List<Text> {
  cell.supplier_warnings.map(
    id => "The supplier of {bakery.pantry[id].name} says it may contain {cell.allergen.word()}."
  )
}

pub fn cause(bakery: Bakery, row: Row, found: Cause) -> Text {
  origin = bakery.stations[found.origin()].name
  place = place_name(bakery, tracing.place_of(bakery, row.stretches, found))
  match found {
    :shared(_, other) => "Shares {place} with {bakery.products[other].name}"
    :dusted(stop, source) if stop == source => "Stops at {place}, which raises the dust"
    :dusted(_, _) => "Stops at {place}, in the dust from {origin}"
    :crossed(index, _) => "Crosses the dust from {origin} at {place}, {between(bakery, row, index)}"
  }
}

fn between(bakery: Bakery, row: Row, stretch: Int) -> Text {
  route = bakery.products[row.id].route
  "between {step(bakery, route[stretch])} and {step(bakery, route[stretch + 1])}"
}

fn place_name(bakery: Bakery, place: tracing.Place) -> Text {
  match place {
    :station(id) => bakery.stations[id].name
    :squares([only]) => only.name()
    :squares(squares) => "{squares[0].name()}–{squares[squares.size - 1].name()}"
  }
}

pub fn set_aside(bakery: Bakery, row: Row, cell: Cell) -> Text? {
  cleaned = tracing.set_aside(bakery, row.id, cell.allergen)
  if cleaned.is_empty() or cell.mark == :in_recipe { return none }
  names = listed(cleaned.map(id => step(bakery, :stop(id))))
  "Sharing isn't counted at {names}, where you assume cleaning between products."
}

pub fn blockages(bakery: Bakery, row: Row) -> List<Text> {
  guesses.blocked_stretches(bakery, row).map(stretch => {
    names = guesses.passed_over(bakery, row, stretch).map(id => step(bakery, :stop(id)))
    "Route blocked: it passes over {listed(names)} {between(bakery, row, stretch)}."
  })
}

pub fn detours(bakery: Bakery, row: Row, baseline: Bakery, earlier: [Row]) -> List<Text> {
  guesses.detours(bakery, row, baseline, earlier).map(stretch => {
    "It now goes another way {between(bakery, row, stretch)}. Check that it really does."
  })
}

// Names the products that stop at a station.
pub fn station_usage(bakery: Bakery, id: StationId) -> Text {
  products = bakery.products.values().filter(product => product.stops_at(id))
  if products.is_empty() { return "No route stops here." }
  "Used by {listed(products.map(product => product.name))}."
}

// A station's dust is an assumption, so this points out where the recipes put it in doubt.
pub fn dust_left_out(bakery: Bakery, id: StationId) -> Text? {
  left_out = guesses.powders_left_out(bakery, id)
  if left_out.is_empty() { return none }
  "You assume no dust here from the {ingredient_names(bakery, left_out)} in the recipes."
}

// As in "Almond grinder (wheat flour)".
pub fn with_dust_left_out(bakery: Bakery, id: StationId) -> Text {
  "{bakery.stations[id].name} ({ingredient_names(bakery, guesses.powders_left_out(bakery, id))})"
}

fn ingredient_names(bakery: Bakery, ids: [IngredientId]) -> Text {
  listed(ids.map(id => mid_sentence(bakery.pantry[id].name)))
}

// A name loses its first capital, unless it has others, as a brand or a code does.
fn mid_sentence(name: Str) -> Text {
  lower = unicode.lower(name)
  if name.chars.list()[1..] == lower.chars.list()[1..] { lower } else { name }
}

expect mid_sentence("Épeautre flour") == "épeautre flour"
  and mid_sentence("Flour T55") == "Flour T55"

pub fn dust(bakery: Bakery, powder: IngredientId) -> Text {
  "Dust from {bakery.pantry[powder].name}"
}

// An empty list only means that she has entered nothing.
pub fn lists(ingredient: Ingredient) -> Text {
  if ingredient.has_empty_lists() { return "No allergens entered" }
  "Contains: {entered(ingredient.contains)}. May contain: {entered(ingredient.may_contain)}."
}

fn entered(list: [Allergen]) -> Text {
  if list.is_empty() { "none entered" } else { allergen_names(list) }
}

// Names the recipes that use an ingredient, if there are any.
fn in_recipes(bakery: Bakery, id: IngredientId) -> Text? {
  names = bakery.made_with(id).map(product => bakery.products[product].name)
  if names.is_empty() { none } else { "It's used in {listed(names)}." }
}

// Names the stations that raise a powder's dust, or would come back raising it, if there are any.
pub fn raised_at(bakery: Bakery, id: IngredientId, baseline: Bakery) -> Text? {
  names = bakery.raising(id).map(station => bakery.stations[station].name)
    + bakery.would_raise(id, baseline).map(
      station => "{baseline.stations[station].name} (which “Put the floor back” would bring back)"
    )
  if names.is_empty() { none } else { "Its dust is raised at {listed(names)}." }
}

// Names the recipes and the stations that need an ingredient.
pub fn ingredient_usage(bakery: Bakery, id: IngredientId, baseline: Bakery) -> Text {
  found = [in_recipes(bakery, id), raised_at(bakery, id, baseline)].filter_map(part => part)
  if found.is_empty() { "No recipe or station uses it." } else { found.join(" ") }
}

// The allergen statement, as it's printed today.
pub fn label(product: Product) -> Text {
  var parts = List<Text>()
  for wording in [Wording.contains, Wording.may_contain] {
    named = Allergen.all.filter(allergen => product.wording(allergen) == wording)
    if not named.is_empty() { parts.push("{wording.label} {allergen_names(named)}.") }
  }

  if parts.is_empty() { "It says nothing about allergens." } else { parts.join(" ") }
}
