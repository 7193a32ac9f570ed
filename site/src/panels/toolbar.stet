// The buttons at the top of the page.
import icons { Icon }
import widgets/menus
import ../rules/stations { Kind }
import ../state/arranging
import ../state/catalog
import ../state/drafting
import ../state/plan

pub view Toolbar() {
  <div class="row">
    <AddMenu/>
    <button
      class="ghost icon"
      aria-label="Undo"
      data-tip="Undo"
      disabled={not plan.can_undo}
      on.click={plan.step_back()}
    >
      <Icon name={icons.undo_2}/>
    </button>
    <button
      class="ghost icon"
      aria-label="Redo"
      data-tip="Redo"
      disabled={not plan.can_redo}
      on.click={plan.step_forward()}
    >
      <Icon name={icons.redo_2}/>
    </button>
  </div>
}

view AddMenu() {
  <menus.Menu class="ghost" disabled={drafting.is_drawing}>
    view label() { <Icon name={icons.plus}/> "Add" }
    for kind in Kind.all {
      <menus.MenuItem on.click={arranging.add(kind)}>{kind.label}</menus.MenuItem>
    }
    <hr/>
    <menus.MenuItem on.click={catalog.add()}>"New product"</menus.MenuItem>
  </menus.Menu>
}
