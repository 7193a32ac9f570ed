// The selected product's route, recipe and label.
import icons { Icon }
import extra/sortable { Sortable }
import ../rules/products { Product, ProductId, Step }
import ../rules/sentences
import ../state/catalog
import ../state/drafting
import ../state/plan
import ../state/selection
import ./close_button { CloseButton }
import ./list_field { ListField }
import ./name_field { NameField }

pub view ProductPanel(id: ProductId, product: Product) {
  <article class="panel lane-{plan.lane(id)}" aria-label="Selected product">
    <header>
      <i class="swatch"></i>
      <NameField
        label="Product name"
        name={product.name}
        on.rename={plan.make(:name_product(id, value))}
      />
      <button class="small" on.click={drafting.begin(id)}>
        <Icon name={icons.route}/>"Draw a new route"
      </button>
      <button class="ghost small" on.click={catalog.remove(id)}>
        <Icon name={icons.trash_2}/>"Remove"
      </button>
      <CloseButton aria-label="Close the product" on.click={selection.choose(none)}/>
    </header>
    <div class="parts">
      <h3>"Route"</h3>
      if product.route.is_empty() {
        <p class="warning">"It has no route, so no contact can be traced."</p>
      } else {
        <Steps id={id} route={product.route}/>
      }
      <h3>"Recipe"</h3>
      <ListField label="Recipe" field={:recipe(id)}/>
      <h3>"Label"</h3>
      <p>
        <b class="wording">{sentences.label(product)}</b>
        <small class="muted">" Select a cell of the matrix to reword it."</small>
      </p>
    </div>
  </article>
}

// A route can return to a station, so `visit` counts the times that it has already been there.
data Chip { step: Step, visit: Int, index: Size, name: Text }

fn chips(route: [Step]) -> List<Chip> {
  List.filled_by(route.size, index => {
    step = route[index]
    visit = route[..index].count(earlier => earlier == step)
    Chip { step, visit, index, name: sentences.step(plan.shown, step) }
  })
}

view Steps(id: ProductId, route: [Step]) {
  live blockages = plan.row(id).map(row => sentences.blockages(plan.shown, row)) else []

  <div>
    <Sortable
      class="steps"
      items={chips(route)}
      id={chip => (chip.step, chip.visit)}
      name={chip => chip.name}
      label="Route"
      flow={:across}
      on.move={catalog.reorder_step(id, value.from.index, value.to.index)}
    >
      view row(chip) {
        <span class="step">{chip.name}</span>
        <button
          class="plain"
          aria-label="Remove step {chip.index + 1}, {chip.name}"
          on.click={catalog.remove_step(id, chip.index)}
        >
          <Icon name={icons.x}/>
        </button>
      }
    </Sortable>
    for i, note in @blockages key i {
      <p class="warning blocked">{note}</p>
    }
    <small class="muted">
      "Drag its line on the plan to bend it, or onto a station to stop there."
    </small>
  </div>
}
