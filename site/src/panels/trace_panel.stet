// Explains the selected cell of the matrix.
import icons { Icon }
import ../rules/allergens { Wording }
import ../rules/contact { Cause }
import ../rules/matrix { Cell, Row }
import ../rules/sentences
import ../state/plan
import ../state/selection
import ./close_button { CloseButton }
import ./marks { Sign }

pub view TracePanel(row: Row, cell: Cell) {
  <article id="trace" class="panel" aria-label="Selected mark">
    <header>
      <Sign cell={cell}/>
      <h2>"{row.name} and {cell.allergen.word()}"</h2>
      <CloseButton aria-label="Close the mark" on.click={selection.close_trace()}/>
    </header>
    <WordingChoice row={row} cell={cell}/>
    <p class="finding">{sentences.finding(plan.shown, row, cell)}</p>
    if not cell.causes.is_empty() {
      <ul>
        for cause in cell.causes key cause {
          <li><CauseButton cause={cause} text={sentences.cause(plan.shown, row, cause)}/></li>
        }
      </ul>
    }
    for i, warning in sentences.supplier_warnings(plan.shown, cell) key i {
      <p class="supplier"><Icon name={icons.truck}/>{warning}</p>
    }
    if sentences.set_aside(plan.shown, row, cell) is some(note) {
      <p class="set-aside"><Icon name={icons.droplet}/>{note}</p>
    }
  </article>
}

view WordingChoice(row: Row, cell: Cell) {
  <div class="row">
    <span class.danger={cell.is_gap()}>"The label says"</span>
    <div class="segmented" role="group" aria-label="The label says">
      for wording in Wording.all {
        <button
          class="small"
          aria-pressed={cell.wording == wording}
          on.click={plan.make(:reword(row.id, cell.allergen, wording))}
        >
          {wording.label}
        </button>
      }
    </div>
  </div>
}

view CauseButton(cause: Cause, text: Str) {
  <button
    class="plain cause"
    aria-pressed={selection.cause == cause}
    on.click={selection.toggle_cause(cause)}
  >
    <Icon name={if cause.is_sharing() { icons.link_2 } else { icons.wind }}/>
    {text}
  </button>
}
