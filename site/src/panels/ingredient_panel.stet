// The selected ingredient, and what its supplier says about it.
import icons { Icon }
import widgets/combobox { Option }
import ../rules/allergens { Allergen }
import ../rules/ingredients { Ingredient, IngredientId, Listing }
import ../rules/sentences
import ../state/plan
import ../state/selection
import ../state/stocking
import ./close_button { CloseButton }
import ./name_field { NameField }

pub view IngredientPanel(id: IngredientId, ingredient: Ingredient) {
  // The button that opened this has gone with the pantry's long list.
  task come_into_view {
    Window.focus("ingredient")
    Window.scroll_into_view("ingredient")
  }

  <article id="ingredient" class="panel" tabindex="-1" aria-label="Selected ingredient">
    <header>
      <NameField
        label="Ingredient name"
        name={ingredient.name}
        on.rename={stocking.rename(id, value)}
        on.blank={stocking.rename(id, "")}
      />
      <button class="ghost small" on.click={stocking.remove(id)}>
        <Icon name={icons.trash_2}/>"Remove"
      </button>
      <CloseButton aria-label="Close the ingredient" on.click={selection.choose(:pantry)}/>
    </header>
    <p class="muted users">{sentences.uses(plan.shown, id, plan.baseline)}</p>
    <div class="parts">
      for listing in Listing.all {
        <h3>{listing.label}</h3>
        <Allergens id={id} listing={listing} chosen={ingredient.list(listing)}/>
      }
    </div>
    <small class="muted">
      if ingredient.has_empty_lists() { <b class="blank">{sentences.lists(ingredient)}</b>". " }
      "“May contain” is what its supplier says. Putting an allergen on one list takes it off the other."
    </small>
    <label>
      <input
        type="checkbox"
        role="switch"
        checked={ingredient.is_powder}
        on.change={stocking.set_powder(id, checked)}
      />
      "It's a powder"
    </label>
  </article>
}

fn option(allergen: Allergen) -> Option { Option { value: allergen.name, label: allergen.label } }

view Allergens(id: IngredientId, listing: Listing, chosen: [Allergen]) {
  var search = ""
  live matches = Allergen.all.filter(allergen => allergen.label.lower_ascii().contains(@search))

  <div>
    <combobox.MultiSelect
      aria-label="It {listing.label.lower_ascii()}"
      placeholder="Add…"
      chosen={chosen.map(option)}
      options={@matches.map(option)}
      on.search={@search = value.trim().lower_ascii()}
      on.change={stocking.set_list(
        id,
        listing,
        value.filter_map(item => Allergen.from_name(item.value)),
      )}
    />
  </div>
}
