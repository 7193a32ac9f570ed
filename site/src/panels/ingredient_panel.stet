// The selected ingredient, and what its supplier says about it.
import icons { Icon }
import ../rules/ingredients { Ingredient, IngredientId, Listing }
import ../rules/sentences
import ../state/plan
import ../state/selection
import ../state/stocking
import ./close_button { CloseButton }
import ./list_field { ListField }
import ./name_field { NameField }

pub view IngredientPanel(id: IngredientId, ingredient: Ingredient) {
  // The button that opened this has gone with the pantry's long list.
  task come_into_view {
    Window.focus("ingredient")
    Window.scroll_into_view("ingredient")
  }

  <article id="ingredient" class="panel" tabindex="-1" aria-label="Selected ingredient">
    <header>
      <NameField
        label="Ingredient name"
        name={ingredient.name}
        on.rename={stocking.rename(id, value)}
        on.blank={stocking.rename(id, "")}
      />
      <button class="ghost small" on.click={stocking.remove(id)}>
        <Icon name={icons.trash_2}/>"Remove"
      </button>
      <CloseButton aria-label="Close the ingredient" on.click={selection.choose(:pantry)}/>
    </header>
    <p class="muted users">{sentences.ingredient_usage(plan.shown, id, plan.baseline)}</p>
    <div class="parts">
      for listing in Listing.all {
        <h3>{listing.label}</h3>
        <ListField label="It {listing.label.lower_ascii()}" field={:allergens(id, listing)}/>
      }
    </div>
    <small class="muted">
      if ingredient.has_empty_lists() { <b class="blank">{sentences.lists(ingredient)}</b>". " }
      "“May contain” is what its supplier says. Putting an allergen on one list takes it off the other."
    </small>
    <label>
      <input
        type="checkbox"
        role="switch"
        checked={ingredient.is_powder}
        on.change={stocking.set_powder(id, checked)}
      />
      "It's a powder"
    </label>
  </article>
}
