// Decides which allergens have a column in the matrix. Every row has a cell for all of them.
import ./allergens { Allergen }
import ./bakery { Bakery }
import ./matrix { Row }

pub const always_shown: List<Allergen> = [:wheat, :almond, :hazelnut, :sesame, :milk, :egg, :soy]

// `earlier` is the baseline's matrix.
pub fn shown(bakery: Bakery, earlier: [Row]) -> List<Allergen> {
  claim every allergen: Allergen {
    result.has(allergen)
      == (allergen is :wheat | :almond | :hazelnut | :sesame | :milk | :egg | :soy
        or (any _, item in bakery.pantry {
          item.contains.has(allergen) or item.may_contain.has(allergen)
        })
        or (any _, product in bakery.products { product.wording(allergen) != :nothing })
        or any row in earlier { row.cell(allergen).mark != :untraced })
  }

  Allergen.all.filter(allergen => {
    always_shown.has(allergen)
      or bakery.pantry.any(
        (_, item) => item.contains.has(allergen) or item.may_contain.has(allergen)
      )
      or bakery.products.any((_, product) => product.wording(allergen) != :nothing)
      or earlier.any(row => row.cell(allergen).mark != :untraced)
  })
}
