// What has been picked out, in the matrix or on the plan. Each choice is kept as an id and looked
// up afresh, so it follows the plan, and lapses when its subject is gone.
import ../rules/allergens { Allergen }
import ../rules/contact { Cause }
import ../rules/ingredients { IngredientId }
import ../rules/matrix { Cell, Row }
import ../rules/products { ProductId }
import ../rules/stations { StationId }
import ../rules/tracing { Place }
import ./plan

pub type Item = station(StationId) | product(ProductId) | pantry | ingredient(IngredientId)
pub data Trace { row: Row, cell: Cell }

var chosen_item: Item? = none
var chosen_mark: (ProductId, Allergen)? = none
var chosen_cause: Cause? = none

pub live station: StationId? = if @chosen_item is some(:station(id))
    and plan.shown.stations.has(id) {
  id
} else {
  none
}

pub live product: ProductId? = if @chosen_item is some(:product(id))
    and plan.shown.products.has(id) {
  id
} else {
  none
}

pub live ingredient: IngredientId? = if @chosen_item is some(:ingredient(id))
    and plan.shown.pantry.has(id) {
  id
} else {
  none
}

// The pantry stays open when its chosen ingredient has gone.
pub live is_in_pantry = @chosen_item is some(:pantry | :ingredient(_))

// The product whose route stands out on the plan.
pub live followed: ProductId? = if @traced is some(trace) { trace.row.id } else { @product }

pub live traced = find_trace()
pub live cause = @traced?.cell.causes.first_where(found => found == @chosen_cause)

// All of a mark's causes are lit, unless one has been singled out.
pub live lit_causes: List<Cause> = if @cause is some(only) {
  [only]
} else {
  @traced?.cell.causes else []
}

pub live lit_places = find_places()

fn find_trace() -> Trace? {
  (id, allergen) = try @chosen_mark
  if not plan.shown_columns.has(allergen) { return none }
  row = try plan.row(id)
  Trace { row, cell: row.cell(allergen) }
}

fn find_places() -> List<Place> {
  row = @traced?.row else return []
  @lit_causes.map(lit => tracing.place_of(plan.shown, row.stretches, lit))
}

// This and `toggle_mark` keep the open mark and the open product on the same route.
pub fn choose(item: Item?) {
  if item is some(:product(id)) and id != @followed { close_trace() }
  @chosen_item = item

  // A slider that goes with its panel never reports that it was let go.
  plan.drop_trial()
}

pub fn is_traced(id: ProductId, allergen: Allergen) -> Bool { @chosen_mark == (id, allergen) }

pub fn toggle_mark(id: ProductId, allergen: Allergen) {
  @chosen_mark = if is_traced(id, allergen) { none } else { (id, allergen) }
  @chosen_cause = none
  if @product is not none { @chosen_item = :product(id) }
}

pub fn toggle_cause(chosen: Cause) {
  @chosen_cause = if @chosen_cause == chosen { none } else { chosen }
}

pub fn close_trace() { @chosen_mark = none }

// A cell is let go when its column is hidden, so that showing the column doesn't reopen its panel.
task forget_hidden_mark {
  run while @chosen_mark is some((_, allergen)) and plan.arranged.hidden.has(allergen)

  close_trace()
}
