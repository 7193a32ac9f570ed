// The matrix of products against allergens.
import fields
import extra/data_table { Column }
import ../floor/shapes
import ../rules/allergens { Allergen }
import ../rules/matrix { Cell, Row }
import ../rules/products { ProductId }
import ../rules/sentences
import ../state/plan
import ../state/selection
import ./marks { Legend, Sign }

// The table sorts these, and each cell looks up the rest of its row.
pub data Entry { id: Int, name: Text }
pub Entry is fields.Fields

fn columns() -> List<Column> {
  allergens =
    Allergen.all.map(allergen => data_table.column(allergen.name, allergen.label, has_data: false))
  [data_table.column("name", "Product")] + allergens
}

pub view MatrixTable() {
  live entries = plan.rows.map(row => Entry { id: Int(row.id), name: row.name })
  live table = data_table.table(@entries, entry => "{entry.id}", columns(), is_paged: false)

  <article class="panel matrix">
    <data_table.Table
      table={@table}
      label="Products and allergens"
      empty="There are no products yet."
      cards={false}
    >
      view cell(entry, field) {
        row = plan.row(ProductId(entry.id)) else return
        if Allergen.from_name(field) is some(allergen) {
          <MarkCell row={row} cell={row.cell(allergen)}/>
        } else {
          <ProductCell row={row}/>
        }
      }
    </data_table.Table>
    <Legend/>
    <p class="caveat">{sentences.caveat}</p>
  </article>
}

view ProductCell(row: Row) {
  <span class="product lane-{shapes.lane(row.id)}"><i class="swatch"></i>{row.name}</span>
}

view MarkCell(row: Row, cell: Cell) {
  <button
    class="plain mark"
    aria-label="{row.name}, {cell.allergen.name}"
    aria-description={sentences.summary(cell)}
    aria-pressed={selection.is_traced(row.id, cell.allergen)}
    data-tip="{cell.allergen.label}: {sentences.summary(cell)}"
    on.click={selection.toggle_mark(row.id, cell.allergen)}
  >
    <Sign cell={cell}/>
  </button>
}
