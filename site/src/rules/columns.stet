// Decides which allergens have a column in the matrix. Every row has a cell for all of them.
import ./allergens { Allergen }
import ./bakery { Bakery }
import ./matrix { Row }
import ./products { ProductId }
import ./review

pub const always_shown: List<Allergen> = [:wheat, :almond, :hazelnut, :sesame, :milk, :egg, :soy]

// `earlier` is the baseline's matrix.
pub fn shown(bakery: Bakery, earlier: [Row]) -> List<Allergen> {
  claim every allergen: Allergen {
    result.has(allergen) == has_column(bakery, earlier, allergen)
  }

  Allergen.all.filter(allergen => has_column(bakery, earlier, allergen))
}

fn has_column(bakery: Bakery, earlier: [Row], allergen: Allergen) -> Bool {
  claim result
    == (allergen is :wheat | :almond | :hazelnut | :sesame | :milk | :egg | :soy
      or (any _, item in bakery.pantry {
        item.contains.has(allergen) or item.may_contain.has(allergen)
      })
      or (any _, product in bakery.products { product.wording(allergen) != :nothing })
      or any row in earlier {
        any cell in row.cells { cell.allergen == allergen and cell.mark != :untraced }
      })

  always_shown.has(allergen)
    or bakery.pantry.any((_, item) => item.contains.has(allergen) or item.may_contain.has(allergen))
    or bakery.products.any((_, product) => product.wording(allergen) != :nothing)
    or earlier.any(
      row => row.cells.any(cell => cell.allergen == allergen and cell.mark != :untraced)
    )
}

// The harm would be a mark, a flag or a changed cell that she has no way to see.
pub proof fn nothing_is_hidden(bakery: Bakery, earlier: [Row], id: ProductId, allergen: Allergen) {
  require bakery.products.has(id) and matrix.row_for(bakery, id) returns _

  spec cell = matrix.row_for(bakery, id).cell(allergen)

  require cell.mark != :untraced
    or cell.is_gap()
    or cell.mark != review.mark_in(earlier, id, allergen)

  claim shown(bakery, earlier).has(allergen)

  if cell.mark != :untraced { marks_come_from_the_pantry(bakery, id, allergen) }
}

proof fn marks_come_from_the_pantry(bakery: Bakery, id: ProductId, allergen: Allergen) {
  require bakery.products.has(id) and matrix.row_for(bakery, id) returns _

  spec cell = matrix.row_for(bakery, id).cell(allergen)

  require cell.mark != :untraced

  claim any _, item in bakery.pantry {
    item.contains.has(allergen) or item.may_contain.has(allergen)
  }

  prove cell.allergen == allergen
  prove if not cell.causes.is_empty() { cell.causes.has(cell.causes[0]) }
  prove if not cell.warnings.is_empty() { cell.warnings.has(cell.warnings[0]) }
}
