// Lists the labels that need another look, and why.
import ../rules/matrix { Cell, Row }
import ../rules/review
import ../rules/sentences
import ../state/plan
import ../state/selection

pub view ReviewPanel() {
  <article class="panel" aria-label="Labels that need another look">
    <h2>"Labels that need another look"</h2>
    <h3>"Changed since the baseline"</h3>
    if plan.affected.is_empty() {
      <p class="muted unchanged">
        if plan.has_changes {
          "The plan has changed, but no mark has come or gone."
        } else {
          "Nothing yet. Try dragging a dusty station, such as the almond grinder."
        }
      </p>
    } else {
      <ul class="affected">
        for row in plan.affected {
          <Reasons
            row={row}
            cells={review.changed_cells(row, plan.baseline_rows)}
            notes={sentences.detours(plan.shown, row, plan.baseline, plan.baseline_rows)}
          />
        }
      </ul>
    }
    if plan.has_changes {
      <div class="row">
        <button class="small primary" on.click={plan.take_baseline()}>
          "Make this the baseline"
        </button>
        <button
          class="small"
          disabled={not plan.has_floor_changed}
          on.click={plan.put_floor_back()}
        >
          "Put the floor back"
        </button>
      </div>
    }
    <StandingGaps/>
  </article>
}

view StandingGaps() {
  live rows = plan.rows.filter(row => not review.standing_gaps(row, plan.baseline_rows).is_empty())

  if not @rows.is_empty() {
    <h3>"Unchanged, and missing from the label"</h3>
    <ul class="standing">
      for row in @rows {
        <Reasons row={row} cells={review.standing_gaps(row, plan.baseline_rows)}/>
      }
    </ul>
  }
}

view Reasons(row: Row, cells: [Cell], notes: [Text] = []) {
  <li>
    <b class="lane-{plan.lane(row.id)}"><i class="swatch"></i>{row.name}</b>
    <div>
      for cell in cells {
        <button
          class="plain"
          class.missing={cell.is_gap()}
          on.click={selection.toggle_mark(row.id, cell.allergen)}
        >
          {sentences.reason(plan.baseline_rows, row, cell)}
        </button>
      }
      for i, note in notes key i {
        <p class="warning detour">{note}</p>
      }
    </div>
  </li>
}
