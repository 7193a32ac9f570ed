// The matrix of products against allergens.
import fields
import extra/data_table { Column }
import ../rules/allergens { Allergen }
import ../rules/columns { first_seven }
import ../rules/guesses { RouteFault }
import ../rules/matrix { Cell, Row }
import ../rules/products { ProductId }
import ../rules/review
import ../rules/sentences
import ../state/drafting
import ../state/plan
import ../state/selection
import ./column_choice { ColumnsMenu, HiddenColumns }
import ./marks { Legend, Sign }

// The table sorts these, and each cell looks up the rest of its row.
pub data Entry { id: Int, name: Text }
pub Entry is fields.Fields

fn table_columns() -> List<Column> {
  allergens = plan.shown_columns.map(
    allergen => data_table.column(allergen.name, allergen.label, has_data: false)
  )
  [data_table.column("name", "Product")] + allergens
}

pub view MatrixTable() {
  live entries = plan.rows.map(row => Entry { id: Int(row.id), name: row.name })
  live table = data_table.table(@entries, entry => "{entry.id}", table_columns(), is_paged: false)
  live is_crowded = plan.shown_columns.size > first_seven.size
  live has_long_names = plan.shown_columns.any(allergen => not first_seven.has(allergen))

  <article
    class="panel matrix"
    class.crowded={@is_crowded}
    class.long-names={@has_long_names}
    style.--columns="{plan.shown_columns.size}"
  >
    <header>
      <h2>"Allergens"</h2>
      <ColumnsMenu/>
      <Totals/>
    </header>
    <data_table.Table
      class="pin-first"
      table={@table}
      label="Products and allergens"
      empty="There are no products yet."
      cards={false}
    >
      view cell(entry, field) {
        row = plan.row(ProductId(entry.id)) else return
        if Allergen.from_name(field) is some(allergen) {
          <MarkCell row={row} cell={row.cell(allergen)}/>
        } else {
          <ProductCell row={row} fault={guesses.route_fault(plan.shown, row)}/>
        }
      }
    </data_table.Table>
    <HiddenColumns/>
    if @is_crowded {
      <small class="muted scroll-hint">
        "There are {plan.shown_columns.size} columns. Scroll sideways for any that are out of view."
      </small>
    }
    <Legend/>
    <p class="caveat"><span>{sentences.caveat}</span>" "<span>{sentences.no_column}</span></p>
  </article>
}

view Totals() {
  <p class="row totals" role="status">
    <span class="badge" class.primary={not plan.affected.is_empty()}>
      "{plan.affected.size.with_noun("label", "labels")} affected"
    </span>
    <span class="badge" class.danger={plan.gap_count > 0}>
      "{plan.gap_count.with_noun("mark", "marks")} missing from labels"
    </span>
  </p>
}

view ProductCell(row: Row, fault: RouteFault?) {
  <button
    class="plain product lane-{plan.lane(row.id)}"
    disabled={drafting.is_drawing}
    aria-pressed={selection.product == row.id}
    on.click={selection.choose(if selection.product == row.id { none } else { :product(row.id) })}
  >
    <i class="swatch"></i>
    <span>
      {row.name}
      if fault is some(shown) { <small class="warning">{shown.label}</small> }
    </span>
  </button>
}

view MarkCell(row: Row, cell: Cell) {
  live has_changed = cell.mark != review.mark_in(plan.baseline_rows, row.id, cell.allergen)

  // The browser leaves a focused cell where it is, even if it's mostly under the products' names.
  <button
    id="cell-{Int(row.id)}-{Int(cell.allergen)}"
    class="plain mark"
    aria-label="{row.name}, {cell.allergen.word()}"
    aria-description={sentences.summary(cell)}
    aria-pressed={selection.is_traced(row.id, cell.allergen)}
    data-tip="{cell.allergen.label}: {sentences.summary(cell)}"
    on.click={selection.toggle_mark(row.id, cell.allergen)}
    on.keyup={
      if event.key == "Tab" {
        Window.scroll_into_view("cell-{Int(row.id)}-{Int(cell.allergen)}")
      }
    }
  >
    <Sign cell={cell}/>
    if @has_changed {
      <span class="tag">
        if cell.mark == :untraced { "changed" } else { "new" }
      </span>
    }
  </button>
}
