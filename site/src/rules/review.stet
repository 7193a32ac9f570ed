// Compares the matrix with the baseline's, to find the labels that need another look.
import ./allergens { Allergen }
import ./bakery { Bakery }
import ./matrix { Cell, Mark, Row }
import ./products { ProductId }

// Returns none for a product that's new since the baseline.
pub fn cell_in(baseline: [Row], id: ProductId, allergen: Allergen) -> read Cell? {
  row = try baseline.first_where(row => row.id == id)
  row.cells.first_where(cell => cell.allergen == allergen)
}

// A product that's new since the baseline had no marks then.
pub fn mark_in(baseline: [Row], id: ProductId, allergen: Allergen) -> Mark {
  // No mark is taken from another cell. `looks_up_the_baseline` adds that none is missed.
  claim result == :untraced or any row in baseline {
    row.id == id and any cell in row.cells { cell.allergen == allergen and cell.mark == result }
  }

  cell_in(baseline, id, allergen)?.mark else :untraced
}

// The mark that's looked up is the one that the baseline's own plan gives that product.
pub proof fn looks_up_the_baseline(baseline: Bakery, id: ProductId, allergen: Allergen) {
  claim if matrix.rows(baseline) returns rows {
    if baseline.products.has(id) {
      mark_in(rows, id, allergen) == matrix.row_for(baseline, id).cell(allergen).mark
    } else {
      mark_in(rows, id, allergen) == :untraced
    }
  }
}

pub fn changed_cells(row: Row, baseline: [Row]) -> List<Cell> {
  claim every cell: Cell {
    result.has(cell)
      == (row.cells.has(cell) and cell.mark != mark_in(baseline, row.id, cell.allergen))
  }

  row.cells.filter(cell => cell.mark != mark_in(baseline, row.id, cell.allergen))
}

// The gaps whose marks were already there in the baseline.
pub fn standing_gaps(row: Row, baseline: [Row]) -> List<Cell> {
  // No gap falls between the two lists, so taking a new baseline can't hide one.
  claim every cell in row.cells {
    if cell.is_gap() { result.has(cell) or changed_cells(row, baseline).has(cell) }
  }

  // Nor is one on both lists, and nothing but a gap is called missing.
  claim every cell in result {
    row.cells.has(cell) and cell.is_gap() and not changed_cells(row, baseline).has(cell)
  }

  row.gaps().filter(cell => cell.mark == mark_in(baseline, row.id, cell.allergen))
}

pub fn affected(rows: [Row], baseline: [Row]) -> List<Row> {
  claim every row in rows {
    result.has(row)
      == any cell in row.cells { cell.mark != mark_in(baseline, row.id, cell.allergen) }
  }

  claim every row in result { rows.has(row) }

  rows.filter(row => not changed_cells(row, baseline).is_empty())
}

// The harm would be a mark that came or went, on a label that she isn't asked to look at.
pub proof fn no_changed_label_is_missed(
  now: Bakery,
  baseline: Bakery,
  id: ProductId,
  allergen: Allergen,
) {
  require now.products.has(id) and baseline.products.has(id)
  require matrix.rows(now) returns _ and matrix.rows(baseline) returns _
  require matrix.row_for(now, id).cell(allergen).mark
    != matrix.row_for(baseline, id).cell(allergen).mark
  claim any row in affected(matrix.rows(now), matrix.rows(baseline)) { row.id == id }

  looks_up_the_baseline(baseline, id, allergen)
  changed = matrix.row_for(now, id)
  prove matrix.rows(now).has(changed)
}
