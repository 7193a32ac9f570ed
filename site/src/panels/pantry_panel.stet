// Lists the pantry's ingredients, and takes the name of a new one.
import fields
import icons { Icon }
import extra/data_table { Column }
import ../rules/ingredients { IngredientId }
import ../rules/sentences
import ../state/plan
import ../state/selection
import ../state/stocking
import ./close_button { CloseButton }

pub data Entry { id: Int, name: Text, allergens: Text, is_powder: Bool }
pub Entry is fields.Fields

fn columns() -> List<Column> {
  [data_table.column("name", "Ingredient"), data_table.column("allergens", "Allergens")]
}

pub view PantryPanel() {
  var typed = ""
  live entries = plan.shown.pantry.map((id, item) => Entry {
    id: Int(id),
    name: item.name,
    allergens: sentences.lists(item),
    is_powder: item.is_powder,
  })

  live table = data_table.table(@entries, entry => "{entry.id}", columns(), is_paged: false)

  // The button that closed an ingredient has gone with its panel.
  task come_into_view { Window.focus("pantry") }

  <article class="panel" aria-label="Your pantry">
    <header>
      <h2 id="pantry" tabindex="-1">"Your pantry"</h2>
      <form class="row" on.submit={stocking.add(@typed)}>
        <input
          aria-label="New ingredient"
          placeholder="New ingredient"
          autocomplete="off"
          value={edit @typed}
        />
        <button class="small"><Icon name={icons.plus}/>"Add ingredient"</button>
      </form>
      <CloseButton aria-label="Close the pantry" on.click={selection.choose(none)}/>
    </header>
    <data_table.Table
      table={@table}
      label="Ingredients"
      empty="There are no ingredients yet."
      cards={false}
    >
      view cell(entry, field) {
        if field == "name" {
          <button
            class="link"
            aria-label="Edit {entry.name}"
            on.click={selection.choose(:ingredient(IngredientId(entry.id)))}
          >
            {entry.name}
          </button>
          if entry.is_powder { " " <span class="badge">"Powder"</span> }
        } else {
          {entry.allergens}
        }
      }
    </data_table.Table>
  </article>
}
