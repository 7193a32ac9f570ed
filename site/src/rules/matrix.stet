// The matrix of products against allergens, and how each cell compares with the product's label.
import ./allergens { Allergen, Wording }
import ./bakery { Bakery, Change }
import ./contact { Cause }
import ./products { ProductId }
import ./routes { Stretch }

// There's no case for "safe". The last one only says that this plan shows no cause.
pub table Mark | label: Str {
  in_recipe    | "in the recipe"
  contact      | "possible contact"
  untraced     | "no contact traced"
}

pub data Cell { key allergen: Allergen, mark: Mark, causes: List<Cause>, wording: Wording }

// `stretches` is what the causes were found on, so that the plan draws the very same squares.
pub data Row { key id: ProductId, name: Text, stretches: List<Stretch>, cells: List<Cell> }

pub fn rows(bakery: Bakery) -> List<Row> {
  claim result.map(row => row.id) == bakery.products.keys()
  claim every row in result { row == row_for(bakery, row.id) }

  bakery.products.keys().map(id => row_for(bakery, id))
}

pub fn row_for(bakery: Bakery, id: ProductId) -> Row {
  require bakery.products.has(id)
  claim result.id == id and result.cells.map(cell => cell.allergen) == Allergen.all
  claim result.name == bakery.products[id].name
  claim result.stretches == routes.stretches(bakery, bakery.products[id].route)
  claim every cell in result.cells { is_faithful(cell, bakery, id, result.stretches) }

  product = bakery.products[id]
  stretches = routes.stretches(bakery, product.route)
  cells = Allergen.all.map(allergen => cell_for(bakery, id, stretches, allergen))
  Row { id, name: product.name, stretches, cells }
}

// An ingredient is marked whatever the floor looks like. A contact mark always has a cause to show,
// and a cell is blank only when no cause at all is left.
spec fn is_faithful(cell: Cell, bakery: Bakery, id: ProductId, stretches: [Stretch]) -> Bool {
  product = bakery.products.get(id) else return false
  lists_the_causes = every cause: Cause {
    cell.causes.has(cause) == contact.is_cause(bakery, id, stretches, cell.allergen, cause)
  }

  lists_the_causes and cell.wording == product.wording(cell.allergen) and match cell.mark {
    :in_recipe => product.is_made_with(bakery.pantry, cell.allergen)
    :contact =>
      not product.is_made_with(bakery.pantry, cell.allergen) and not cell.causes.is_empty()
    :untraced => not product.is_made_with(bakery.pantry, cell.allergen) and cell.causes.is_empty()
  }
}

fn cell_for(bakery: Bakery, id: ProductId, stretches: [Stretch], allergen: Allergen) -> Cell {
  require bakery.products.has(id)

  product = bakery.products[id]
  causes = contact.causes(bakery, id, stretches, allergen)
  mark = mark_for(product.is_made_with(bakery.pantry, allergen), not causes.is_empty())
  Cell { allergen, mark, causes, wording: product.wording(allergen) }
}

table mark_for(is_in_recipe: Bool, has_cause: Bool) -> Mark {
  true  | _     => :in_recipe
  false | true  => :contact
  false | false => :untraced
}

pub fn Row.cell(self, allergen: Allergen) -> read Cell { @cells[Int(allergen)] }

// Whether the label says less than the recipe and the plan do.
pub fn Cell.is_gap(self) -> Bool {
  // A mark that the label is silent about is never let through.
  claim if @mark != :untraced and @wording == :nothing { result }

  // Nor is a mere warning about an ingredient, and a full declaration is never flagged.
  claim if @mark == :in_recipe and @wording == :may_contain { result }
  claim if @mark == :untraced or @wording == :contains { not result }

  // A warning is enough for contact.
  claim if @mark == :contact and @wording == :may_contain { not result }

  match @mark {
    :in_recipe => @wording != :contains
    :contact => @wording == :nothing
    :untraced => false
  }
}

pub fn Row.gaps(self) -> List<Cell> { @cells.filter(cell => cell.is_gap()) }

// Whatever is done to a station or a route, the matrix still shows each of a recipe's allergens.
pub proof fn moving_keeps_ingredients(
  before: Bakery,
  change: Change,
  id: ProductId,
  allergen: Allergen,
) {
  require change is :put_station(_, _) | :remove_station(_) | :restore_floor(_) | :set_route(_, _)
  require before.products.get(id) is some(product) and product.is_made_with(before.pantry, allergen)
  claim if before.after(change) returns after { after.products.has(id) }
  claim if before.after(change) returns after {
    if row_for(after, id) returns row { row.cell(allergen).mark == :in_recipe }
  }
}
