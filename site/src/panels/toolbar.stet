// The buttons at the top of the page.
import browser
import icons { Icon }
import widgets/dialog
import widgets/menus
import ../rules/report
import ../rules/stations { Kind }
import ../state/arranging
import ../state/catalog
import ../state/drafting
import ../state/plan
import ../state/selection

fn download_sheet() {
  Files.download(
    File([report.sheet(plan.saved, plan.baseline, unwanted: plan.unwanted)], "label-review.txt")
  )
}

// On a phone the pantry is below the matrix, and the focus brings it into view.
fn open_pantry() {
  selection.choose(:pantry)
  Window.focus("pantry")
}

action ask_to_start_over() {
  skip if running

  detail = "The example bakery will replace your stations, products, labels and pantry."
  if await dialog.confirm("Start over?", detail, accept: "Replace my plan", is_destructive: true) {
    if plan.start_over() == :done { drafting.cancel() }
  }
}

pub view Toolbar() {
  <div class="row">
    <AddMenu/>
    <button class="ghost" disabled={drafting.is_drawing} on.click={open_pantry()}>
      <Icon name={icons.shopping_basket}/>"Pantry"
    </button>
    <button class="ghost" on.click={download_sheet()}>
      <Icon name={icons.download}/>"Review sheet"
    </button>
    <Tool
      label="Undo"
      icon={icons.undo_2}
      disabled={not plan.can_undo}
      on.click={plan.step_back()}
    />
    <Tool
      label="Redo"
      icon={icons.redo_2}
      disabled={not plan.can_redo}
      on.click={plan.step_forward()}
    />
    <Tool label="Start over" icon={icons.refresh_ccw} on.click={ask_to_start_over()}/>
  </div>
}

view Tool(label: Str, icon: icons.Drawing, ...button) {
  <button class="ghost icon" aria-label={label} data-tip={label} ...><Icon name={icon}/></button>
}

view AddMenu() {
  <menus.Menu class="ghost" disabled={drafting.is_drawing}>
    view label() { <Icon name={icons.plus}/> "Add" }
    for kind in Kind.all {
      <menus.MenuItem on.click={arranging.add(kind)}>{kind.label}</menus.MenuItem>
    }
    <hr/>
    <menus.MenuItem on.click={catalog.add()}>"New product"</menus.MenuItem>
  </menus.Menu>
}
