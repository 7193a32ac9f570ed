// The matrix of products against allergens, and how each cell compares with the product's label.
import ./allergens { Allergen, Wording }
import ./bakery { Bakery, Change }
import ./contact { Cause }
import ./ingredients { IngredientId }
import ./products { ProductId }
import ./routes { Stretch }

// An allergen is possible by contact, by a supplier's warning, or by both. There's no case for
// "safe". The last one only says that this plan shows no cause.
pub type Mark = in_recipe | possible | untraced

// `supplier_warnings` has the ingredients that give the cell a supplier mark.
pub data Cell {
  key allergen: Allergen,
  mark: Mark,
  causes: List<Cause>,
  supplier_warnings: List<IngredientId>,
  wording: Wording,
}

// `stretches` is what the causes were found on, so that the plan draws the very same squares.
pub data Row { key id: ProductId, name: Text, stretches: List<Stretch>, cells: List<Cell> }

pub fn rows(bakery: Bakery) -> List<Row> {
  claim result.map(row => row.id) == bakery.products.keys()
  claim every row in result { row == row_for(bakery, row.id) }

  bakery.products.keys().map(id => row_for(bakery, id))
}

pub fn row_for(bakery: Bakery, id: ProductId) -> Row {
  require bakery.products.has(id)
  claim result.id == id and result.cells.map(cell => cell.allergen) == Allergen.all
  claim result.name == bakery.products[id].name
  claim result.stretches == routes.stretches(bakery, bakery.products[id].route)
  claim every cell in result.cells { is_faithful(cell, bakery, id, result.stretches) }

  product = bakery.products[id]
  stretches = routes.stretches(bakery, product.route)
  cells = Allergen.all.map(allergen => cell_for(bakery, id, stretches, allergen))
  Row { id, name: product.name, stretches, cells }
}

// An ingredient is marked whatever the floor looks like. A possible one always has a cause or a
// warning to show, and a cell is blank only when none at all is left.
spec fn is_faithful(cell: Cell, bakery: Bakery, id: ProductId, stretches: [Stretch]) -> Bool {
  product = bakery.products.get(id) else return false
  lists_the_causes = every cause: Cause {
    cell.causes.has(cause) == contact.is_cause(bakery, id, stretches, cell.allergen, cause)
  }

  // A warning comes from the product's own recipe, so neither sharing nor dust passes one on.
  lists_the_warnings = every item: IngredientId {
    cell.supplier_warnings.has(item)
      == (cell.mark != :in_recipe
        and product.recipe.has(item)
        and bakery.pantry.get(item) is some(ingredient)
        and ingredient.may_contain.has(cell.allergen))
  }

  has_reason = not cell.causes.is_empty() or not cell.supplier_warnings.is_empty()
  lists_the_causes
    and lists_the_warnings
    and cell.wording == product.wording(cell.allergen)
    and match cell.mark {
      :in_recipe => product.is_made_with(bakery.pantry, cell.allergen)
      :possible => not product.is_made_with(bakery.pantry, cell.allergen) and has_reason
      :untraced => not product.is_made_with(bakery.pantry, cell.allergen) and not has_reason
    }
}

fn cell_for(bakery: Bakery, id: ProductId, stretches: [Stretch], allergen: Allergen) -> Cell {
  require bakery.products.has(id)

  product = bakery.products[id]
  causes = contact.causes(bakery, id, stretches, allergen)
  is_in_recipe = product.is_made_with(bakery.pantry, allergen)
  warnings = if is_in_recipe { [] } else { product.supplier_warnings(bakery.pantry, allergen) }
  mark = mark_for(is_in_recipe, not causes.is_empty() or not warnings.is_empty())
  Cell { allergen, mark, causes, supplier_warnings: warnings, wording: product.wording(allergen) }
}

table mark_for(is_in_recipe: Bool, has_reason: Bool) -> Mark {
  true  | _     => :in_recipe
  false | true  => :possible
  false | false => :untraced
}

pub fn Row.cell(self, allergen: Allergen) -> read Cell { @cells[Int(allergen)] }

pub fn Cell.has_contact_mark(self) -> Bool { @mark == :possible and not @causes.is_empty() }

// Whether the label says less than the recipe and the plan do.
pub fn Cell.is_gap(self) -> Bool {
  // A mark that the label is silent about is never let through.
  claim if @mark != :untraced and @wording == :nothing { result }

  // Nor is a mere "May contain" for an ingredient, and a full declaration is never flagged.
  claim if @mark == :in_recipe and @wording == :may_contain { result }
  claim if @mark == :untraced or @wording == :contains { not result }

  // "May contain" is enough for contact, and for a supplier's warning.
  claim if @mark == :possible and @wording == :may_contain { not result }

  match @mark {
    :in_recipe => @wording != :contains
    :possible => @wording == :nothing
    :untraced => false
  }
}

pub fn Row.gaps(self) -> List<Cell> { @cells.filter(cell => cell.is_gap()) }

// Whatever is done to a station or a route, the matrix still shows each of a recipe's allergens.
pub proof fn moving_keeps_ingredients(
  before: Bakery,
  change: Change,
  id: ProductId,
  allergen: Allergen,
) {
  require change is :put_station(_, _) | :remove_station(_) | :restore_floor(_) | :set_route(_, _)
  require before.products.get(id) is some(product) and product.is_made_with(before.pantry, allergen)
  claim if before.after(change) returns after { after.products.has(id) }
  claim if before.after(change) returns after {
    if row_for(after, id) returns row { row.cell(allergen).mark == :in_recipe }
  }
}

// The harm would be an allergen that an ingredient contains, or that its supplier warns of, missing
// from a product that's made with it. This holds for any plan, so it does after any change.
pub proof fn every_ingredient_is_marked(
  bakery: Bakery,
  id: ProductId,
  item: IngredientId,
  allergen: Allergen,
) {
  require bakery.products.get(id) is some(product) and product.recipe.has(item)
  claim bakery.pantry.has(item)
  claim if row_for(bakery, id) returns row and bakery.pantry[item].contains.has(allergen) {
    row.cell(allergen).mark == :in_recipe
  }

  claim if row_for(bakery, id) returns row and bakery.pantry[item].may_contain.has(allergen) {
    row.cell(allergen).mark == :in_recipe
      or (row.cell(allergen).mark == :possible and row.cell(allergen).supplier_warnings.has(item))
  }
}

// Nothing that's done to a station or a route adds or clears a supplier mark.
pub proof fn moving_keeps_warnings(
  before: Bakery,
  change: Change,
  id: ProductId,
  item: IngredientId,
  allergen: Allergen,
) {
  require change is :put_station(_, _) | :remove_station(_) | :restore_floor(_) | :set_route(_, _)
  require before.products.has(id)
  claim if before.after(change) returns after and row_for(before, id) returns was {
    if row_for(after, id) returns now {
      now.cell(allergen).supplier_warnings.has(item)
        == was.cell(allergen).supplier_warnings.has(item)
    }
  }
}
