// A route that's being clicked out. The product keeps its old one until this is finished, so that a
// half-drawn route can't clear any mark.
import ../rules/bakery { Bakery }
import ../rules/matrix { Row }
import ../rules/products { ProductId, Step }
import ./plan
import ./selection

pub data Draft { product: ProductId, steps: List<Step> }

var clicked: Draft? = none

pub live draft = current()
pub live is_drawing = @draft is not none
pub live can_finish = @draft is some(draft) and products.is_complete(draft.steps)

// What the plan and the product's row would be if the route ended here.
pub live rerouted = rerouted_plan()
pub live preview = preview_row()

// Undo or another tab may have taken away the product, or one of the stations.
fn current() -> Draft? {
  kept = try @clicked
  if not plan.saved.products.has(kept.product) { return none }
  Draft { ..kept, steps: kept.steps.filter(step => bakery.is_on_floor(step, plan.saved.stations)) }
}

fn rerouted_plan() -> Bakery? {
  so_far = try @draft
  plan.saved.after(:set_route(so_far.product, so_far.steps)) catch _ {
    panic("a draft only names what's in the plan")
  }
}

fn preview_row() -> Row? { matrix.row_for(try @rerouted, (try @draft).product) }

pub fn begin(product: ProductId) {
  selection.close_trace()
  @clicked = Draft { product, steps: [] }
}

// A double click adds only one step.
pub fn add(step: Step) {
  so_far = @draft else return
  if so_far.steps.last() != step { @clicked = Draft { ..so_far, steps: so_far.steps + [step] } }
}

pub fn take_back() {
  var so_far = @draft else return
  so_far.steps.pop()
  @clicked = so_far
}

pub fn finish() {
  finished = copy (@draft else return)
  if plan.make(:set_route(finished.product, finished.steps)) == :done { cancel() }
}

pub fn cancel() { @clicked = none }

// A draft ends with its product, so that it doesn't come back for the next one with that id.
task forget_orphan {
  run while @clicked is not none and @draft is none

  cancel()
}
