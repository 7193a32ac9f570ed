// Decides which allergens have a column in the matrix, and which of those are hidden. Every row has
// a cell for all of them.
import ./allergens { Allergen }
import ./bakery { Bakery }
import ./matrix { Row }
import ./products { ProductId }
import ./review

pub const first_seven: List<Allergen> = [:wheat, :almond, :hazelnut, :sesame, :milk, :egg, :soy]

// `listed` has every allergen with a column, and `needed` has those that can't be hidden.
pub data Columns {
  listed: List<Allergen>,
  needed: List<Allergen>,
  shown: List<Allergen>,
  hidden: List<Allergen>,
}

// `rows` is the bakery's matrix, and `earlier` is the baseline's. `unwanted` has the allergens that
// she has chosen to hide, whether or not they have a column now.
pub fn arrange(bakery: Bakery, rows: [Row], earlier: [Row], unwanted: [Allergen]) -> Columns {
  claim every allergen: Allergen {
    result.listed.has(allergen) == has_column(bakery, earlier, allergen)
  }

  claim every allergen: Allergen {
    result.needed.has(allergen)
      == (result.listed.has(allergen) and has_findings(rows, earlier, allergen))
  }

  claim every allergen: Allergen {
    result.hidden.has(allergen)
      == (result.listed.has(allergen)
        and unwanted.has(allergen)
        and not result.needed.has(allergen))
  }

  // No column goes without being named as hidden, and none that's named is still there.
  claim every allergen: Allergen {
    result.shown.has(allergen) == (result.listed.has(allergen) and not result.hidden.has(allergen))
  }

  listed = Allergen.all.filter(allergen => has_column(bakery, earlier, allergen))
  needed = listed.filter(allergen => has_findings(rows, earlier, allergen))
  hidden = listed.filter(allergen => unwanted.has(allergen) and not needed.has(allergen))
  shown = listed.filter(allergen => not hidden.has(allergen))
  Columns { listed, needed, shown, hidden }
}

// Whether a column has a mark, a flag or a changed cell.
fn has_findings(rows: [Row], earlier: [Row], allergen: Allergen) -> Bool {
  claim result == any row in rows {
    any cell in row.cells {
      cell.allergen == allergen
        and (cell.mark != :untraced
          or cell.is_gap()
          or cell.mark != review.mark_in(earlier, row.id, allergen))
    }
  }

  rows.any(row => row.cells.any(cell => {
    cell.allergen == allergen
      and (cell.mark != :untraced or review.mark_in(earlier, row.id, allergen) != :untraced)
  }))
}

fn has_column(bakery: Bakery, earlier: [Row], allergen: Allergen) -> Bool {
  claim result
    == (allergen is :wheat | :almond | :hazelnut | :sesame | :milk | :egg | :soy
      or (any _, item in bakery.pantry {
        item.contains.has(allergen) or item.may_contain.has(allergen)
      })
      or (any _, product in bakery.products { product.wording(allergen) != :nothing })
      or any row in earlier {
        any cell in row.cells { cell.allergen == allergen and cell.mark != :untraced }
      })

  first_seven.has(allergen)
    or bakery.pantry.any((_, item) => item.contains.has(allergen) or item.may_contain.has(allergen))
    or bakery.products.any((_, product) => product.wording(allergen) != :nothing)
    or earlier.any(
      row => row.cells.any(cell => cell.allergen == allergen and cell.mark != :untraced)
    )
}

// The harm would be a mark, a flag or a changed cell that she has no way to see, whatever she has
// chosen to hide.
pub proof fn nothing_is_hidden(
  bakery: Bakery,
  earlier: [Row],
  unwanted: [Allergen],
  id: ProductId,
  allergen: Allergen,
) {
  require bakery.products.has(id) and matrix.rows(bakery) returns _

  spec cell = matrix.row_for(bakery, id).cell(allergen)

  require cell.mark != :untraced
    or cell.is_gap()
    or cell.mark != review.mark_in(earlier, id, allergen)

  claim arrange(bakery, matrix.rows(bakery), earlier, unwanted).shown.has(allergen)

  if cell.mark != :untraced { marks_come_from_the_pantry(bakery, id, allergen) }
  prove matrix.rows(bakery).has(matrix.row_for(bakery, id))
}

proof fn marks_come_from_the_pantry(bakery: Bakery, id: ProductId, allergen: Allergen) {
  require bakery.products.has(id) and matrix.row_for(bakery, id) returns _

  spec cell = matrix.row_for(bakery, id).cell(allergen)

  require cell.mark != :untraced

  claim any _, item in bakery.pantry {
    item.contains.has(allergen) or item.may_contain.has(allergen)
  }

  prove cell.allergen == allergen
  prove if not cell.causes.is_empty() { cell.causes.has(cell.causes[0]) }
  prove if not cell.supplier_warnings.is_empty() {
    cell.supplier_warnings.has(cell.supplier_warnings[0])
  }
}
