// The plan, which is saved in the browser, and the matrix that follows from it.
import json { Json }
import storage
import extra/undo
import widgets/toasts
import ../rules/allergens { Allergen }
import ../rules/bakery { Bakery, Change }
import ../rules/columns
import ../rules/example
import ../rules/ingredients { IngredientId }
import ../rules/lanes { Lane }
import ../rules/matrix { Row }
import ../rules/products { ProductId }
import ../rules/review
import ../rules/shades

const caught_up = "Another tab had changed the plan, so that wasn't saved. Try it again."

// How an attempt to save a change ended. If this tab was out of date, a notice has said so.
pub type Attempt = done | refused | out_of_date

// The baseline is the plan that changes are measured from. `unwanted` has the allergens whose
// columns she has chosen to hide, which is no part of either plan.
data Saved { bakery: Bakery, baseline: Bakery, unwanted: List<Allergen> = [] }
Saved is Json { is_saved = true }

// In any other area, a browser that's killed can lose a minute of saves.
live store =
  storage.slot("bakery", first_visit(), area: :unsent, on.outside_change: follow_other_tab())

// Earlier versions of the page saved here. Their plan stands in until the first save to `store`.
live older_store = storage.slot("bakery", first_visit(), on.outside_change: follow_other_tab())
live is_store_empty = @store.found is none and not @store.is_unreadable
live current = if @is_store_empty { @older_store.value } else { @store.value }

var history = undo.History<Saved>.new()

// A change that's shown but not yet saved, because she's still dragging something on the plan or
// sliding a dust's reach.
var trial: Change? = none

// This goes up whenever the saved plan changes, so that a drag can tell that it's out of date.
pub var revision = 0

pub live saved = @current.bakery
pub live shown = if @trial is some(change) { outcome(change) else @saved } else { @saved }
pub live rows = matrix.rows(@shown)
pub live gap_count = @rows.sum(row => row.gaps().size)
pub live powders = ingredients.powders(@shown.pantry)
pub live product_lanes = lanes.assign(@saved.products.keys())

pub live baseline = @current.baseline
pub live baseline_rows = matrix.rows(@baseline)
pub live affected = review.affected(@rows, @baseline_rows)
pub live has_changes = @shown != @baseline
pub live has_floor_changed = outcome(:restore_floor(@baseline)) != @shown

pub live unwanted = @current.unwanted
pub live arranged = columns.arrange(@shown, @rows, @baseline_rows, @unwanted)
pub live shown_columns = @arranged.shown

pub live can_undo = @history.can_undo()
pub live can_redo = @history.can_redo()
pub live is_unreadable = @store.is_unreadable or (@is_store_empty and @older_store.is_unreadable)

fn first_visit() -> Saved {
  Saved { bakery: example.fennel_street(), baseline: example.fennel_street() }
}

pub fn row(id: ProductId) -> Row? { @rows.first_where(row => row.id == id) }

pub fn lane(id: ProductId) -> Lane {
  @product_lanes[@saved.products.keys().find(id) else panic("only the plan's products are drawn")]
}

pub fn shade(powder: IngredientId) -> Int { shades.shade_of(@shown.pantry, powder) }

fn outcome(change: Change) -> Bakery? {
  @saved.after(change) catch _ { return none }
}

pub fn make(change: Change) -> ignorable Attempt {
  bakery = outcome(change) else return :refused
  save_step(Saved { ..@current, bakery })
}

// Returns false if the bakery refuses the change, and goes on showing the last one that it took.
pub fn try_out(change: Change) -> ignorable Bool {
  if outcome(change) is none { return false }
  @trial = change
  true
}

pub fn keep_trial() {
  if @trial.take() is some(change) { make(change) }
}

pub fn drop_trial() { @trial = none }

pub fn take_baseline() { save_step(Saved { ..@current, baseline: @saved }) }
pub fn start_over() -> Attempt { save_step(first_visit()) }
pub fn put_floor_back() { make(:restore_floor(@baseline)) }

pub fn hide_column(allergen: Allergen) {
  if not @arranged.needed.has(allergen) { save_unwanted(@unwanted + [allergen]) }
}

pub fn show_column(allergen: Allergen) {
  save_unwanted(@unwanted.filter(other => other != allergen))
}

pub fn show_all_columns() -> Attempt { save_unwanted([]) }

fn save_unwanted(unwanted: [Allergen]) -> ignorable Attempt {
  save_step(Saved { ..@current, unwanted })
}

pub fn step_back() {
  var value = copy @current
  if @history.undo(edit value) { save(value) }
}

pub fn step_forward() {
  var value = copy @current
  if @history.redo(edit value) { save(value) }
}

fn save_step(next: Saved) -> ignorable Attempt {
  if next == @current { return :done }
  @history.record(@current)
  save(next)
}

fn save(next: Saved) -> ignorable Attempt {
  // A frozen tab misses other tabs' saves, and a change to its old plan would erase them.
  known = copy @current
  @store.read_again()
  if @current != known {
    toasts.show(caught_up)
    return :out_of_date
  }

  @store.set(next)
  @trial = none
  @revision += 1
  :done
}

// Undo would otherwise erase what the other tab did.
fn follow_other_tab() {
  @history.clear()
  @trial = none
  @revision += 1
}
