import widgets/dialog
import widgets/toasts
import widgets/tooltips
import ./floor/floor { Floor }
import ./floor/staying_put { PanelRoom }
import ./panels/assumptions_panel { AssumptionsPanel }
import ./panels/draft_panel { DraftPanel }
import ./panels/ingredient_panel { IngredientPanel }
import ./panels/matrix_table { MatrixTable }
import ./panels/pantry_panel { PantryPanel }
import ./panels/product_panel { ProductPanel }
import ./panels/review_panel { ReviewPanel }
import ./panels/station_panel { StationPanel }
import ./panels/toolbar { Toolbar }
import ./panels/trace_panel { TracePanel }
import ./state/commands
import ./state/drafting
import ./state/plan
import ./state/selection

view Page() {
  <main on.keydown={commands.run_shortcut(event)}>
    <header>
      <hgroup>
        <h1>"Fennel Street Bakery"</h1>
        <p>"Move a station or a route, and see which allergen labels need another look."</p>
      </hgroup>
      <Toolbar/>
    </header>
    <section aria-label="Floor">
      if plan.is_unreadable {
        <p class="alert warning" role="alert">
          "Your saved plan couldn't be read, so this is the example bakery."
        </p>
      }
      <div class="plan"><Floor/></div>
      <div class="inspector"><PanelRoom><Inspector/></PanelRoom></div>
    </section>
    <section aria-label="Labels">
      <MatrixTable/>
      if selection.traced is some(traced) { <TracePanel row={traced.row} cell={traced.cell}/> }
      <div class="review"><ReviewPanel/></div>
    </section>
    <tooltips.Tooltips/>
    <toasts.ToastList/>
    <dialog.ConfirmDialog/>
  </main>
}

view Inspector() {
  if drafting.draft is some(draft) and drafting.preview is some(row) {
    <DraftPanel row={row} steps={draft.steps}/>
  } else if selection.station is some(id) {
    <StationPanel key={id} id={id} station={plan.shown.stations[id]}/>
  } else if selection.product is some(id) {
    <ProductPanel key={id} id={id} product={plan.shown.products[id]}/>
  } else if selection.ingredient is some(id) {
    <IngredientPanel key={id} id={id} ingredient={plan.shown.pantry[id]}/>
  } else if selection.is_in_pantry {
    <PantryPanel/>
  } else {
    <AssumptionsPanel/>
  }
}
