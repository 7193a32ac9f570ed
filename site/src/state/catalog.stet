// Changes to the products.
import widgets/toasts
import ../rules/fresh_ids
import ../rules/names
import ../rules/products { ProductId }
import ./plan
import ./selection

pub fn add() {
  id = fresh_ids.for_product(plan.saved, plan.baseline, plan.product_lanes)
  name = names.numbered("Product", plan.saved.products.map((_, product) => product.name))
  if plan.make(:name_product(id, name)) == :done { selection.choose(:product(id)) }
}

pub fn remove(id: ProductId) {
  name = copy plan.saved.products[id].name
  if plan.make(:remove_product(id)) == :done { toasts.show("Removed {name}.") }
}

pub fn remove_step(id: ProductId, index: Size) {
  var route = plan.saved.products[id].route
  route.remove(index)
  plan.make(:set_route(id, route))
}

pub fn reorder_step(id: ProductId, from: Size, to: Size) {
  var route = plan.saved.products[id].route
  step = route.remove(from)
  route.insert(to, step)
  plan.make(:set_route(id, route))
}
