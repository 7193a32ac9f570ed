// Guides the technologist while she clicks out a route.
import ../floor/shapes
import ../rules/matrix { Row }
import ../rules/products { Step }
import ../rules/sentences
import ../state/drafting
import ../state/plan

pub view DraftPanel(row: Row, steps: [Step]) {
  live met = row.cells.filter(cell => cell.mark == :contact).map(cell => "{cell.allergen.name}")

  <article class="panel lane-{shapes.lane(row.id)}" aria-label="New route">
    <header><i class="swatch"></i><h2>"A new route for {row.name}"</h2></header>
    <p class="muted">
      "Click two or more stations in order, and the open floor wherever the route should bend. "
      "The matrix changes when you finish."
    </p>
    <p role="status">
      <b class="so-far">{steps.map(step => sentences.step(plan.saved, step)).join(" → ")}</b>
    </p>
    if not @met.is_empty() {
      <p class="warning met">"Possible contact so far: {sentences.listed(@met)}."</p>
    }
    <div class="row">
      <button class="primary" disabled={not drafting.can_finish} on.click={drafting.finish()}>
        "Finish route"
      </button>
      <button disabled={steps.is_empty()} on.click={drafting.take_back()}>"Back a step"</button>
      <button class="ghost" on.click={drafting.cancel()}>"Cancel"</button>
    </div>
  </article>
}
