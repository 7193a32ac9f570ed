// Compares the matrix with the baseline's, to find the labels that need another look.
import ./allergens { Allergen }
import ./matrix { Cell, Mark, Row }
import ./products { ProductId }

// A product that's new since the baseline had no marks then.
pub fn mark_in(baseline: [Row], id: ProductId, allergen: Allergen) -> Mark {
  row = baseline.first_where(row => row.id == id) else return :untraced
  row.cells.first_where(cell => cell.allergen == allergen)?.mark else :untraced
}

pub fn changed_cells(row: Row, baseline: [Row]) -> List<Cell> {
  row.cells.filter(cell => cell.mark != mark_in(baseline, row.id, cell.allergen))
}

// The gaps whose marks were already there in the baseline.
pub fn standing_gaps(row: Row, baseline: [Row]) -> List<Cell> {
  // No gap falls between the two lists, so taking a new baseline can't hide one.
  claim every cell in row.cells {
    if cell.is_gap() { result.has(cell) or changed_cells(row, baseline).has(cell) }
  }

  row.gaps().filter(cell => cell.mark == mark_in(baseline, row.id, cell.allergen))
}

pub fn affected(rows: [Row], baseline: [Row]) -> List<Row> {
  claim every row in rows {
    result.has(row)
      == any cell in row.cells { cell.mark != mark_in(baseline, row.id, cell.allergen) }
  }

  rows.filter(row => not changed_cells(row, baseline).is_empty())
}
