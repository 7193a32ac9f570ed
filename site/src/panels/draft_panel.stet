// Guides the technologist while she clicks out a route.
import ../rules/grid { Square }
import ../rules/matrix { Row }
import ../rules/products { Step }
import ../rules/routes
import ../rules/sentences
import ../state/drafting
import ../state/plan

pub view DraftPanel(row: Row, steps: [Step]) {
  live met = row.cells.filter(cell => cell.has_contact_mark()).map(cell => "{cell.allergen.word()}")
  live blockages = drafting.rerouted.map(bakery => sentences.blockages(bakery, row)) else []

  <article class="panel lane-{plan.lane(row.id)}" aria-label="New route">
    <header><i class="swatch"></i><h2>"A new route for {row.name}"</h2></header>
    <p class="muted">
      "Click two or more stations in order, and the open floor wherever the route should bend. "
      "The matrix changes when you finish."
    </p>
    <SquareField/>
    <p role="status">
      <b class="so-far">{steps.map(step => sentences.step(plan.saved, step)).join(" → ")}</b>
    </p>
    for i, note in @blockages key i {
      <p class="warning blocked">{note}</p>
    }
    if not @met.is_empty() {
      <p class="warning met">"Possible contact so far: {sentences.listed(@met)}."</p>
    }
    <div class="row">
      <button class="primary" disabled={not drafting.can_finish} on.click={drafting.finish()}>
        "Finish route"
      </button>
      <button disabled={steps.is_empty()} on.click={drafting.take_back()}>"Back a step"</button>
      <button class="ghost" on.click={drafting.cancel()}>"Cancel"</button>
    </div>
  </article>
}

// The keyboard's way to click a square.
view SquareField() {
  var typed = ""
  var is_refused = false

  fn add_step() {
    square = Square.from_name(@typed)
    @is_refused = square is none
    drafting.add(routes.step_at(plan.saved, square else return))
    @typed = ""
  }

  <form class="row" on.submit={add_step()}>
    <label for="square">"Or type a square"</label>
    <input id="square" placeholder="K9" autocomplete="off" value={edit @typed}/>
    <button class="small">"Add step"</button>
    if @is_refused {
      <small class="warning" role="alert">"The squares run from A1 to X16."</small>
    }
  </form>
}
