import widgets/tooltips
import ./floor/floor { Floor }
import ./panels/matrix_table { MatrixTable }
import ./panels/trace_panel { TracePanel }
import ./state/selection

view Page() {
  <main>
    <header>
      <hgroup>
        <h1>"Fennel Street Bakery"</h1>
        <p>"Move a station or a route, and see which allergen labels need another look."</p>
      </hgroup>
    </header>
    <section aria-label="Floor">
      <Floor/>
    </section>
    <section aria-label="Labels">
      <MatrixTable/>
      if selection.traced is some(traced) { <TracePanel row={traced.row} cell={traced.cell}/> }
    </section>
    <tooltips.Tooltips/>
  </main>
}
