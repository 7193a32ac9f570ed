// Lets her hide the matrix's columns, see which are hidden, and get them back.
import widgets/menus
import ../rules/allergens { Allergen }
import ../rules/sentences
import ../state/plan

pub view ColumnsMenu() {
  <menus.Menu id="columns" class="small" popup_label="Columns" popup_class="column-menu">
    view label() { "Columns" }
    if not plan.arranged.needed.is_empty() {
      <p class="muted">"A column stays in view while it has a mark or a changed cell."</p>
    }
    for allergen in plan.arranged.listed { <ColumnItem allergen={allergen}/> }
  </menus.Menu>
}

view ColumnItem(allergen: Allergen) {
  live is_shown = plan.shown_columns.has(allergen)
  live is_needed = plan.arranged.needed.has(allergen)

  <menus.CheckboxItem
    checked={@is_shown}
    aria-disabled={@is_needed}
    aria-description={
      if @is_needed {
        some("It has a mark or a changed cell, so it stays in view.")
      } else {
        none
      }
    }
    on.click={if @is_shown { plan.hide_column(allergen) } else { plan.show_column(allergen) }}
  >
    {allergen.label}
  </menus.CheckboxItem>
}

// The button goes with the line, so it hands the focus on.
fn show_all() {
  if plan.show_all_columns() == :done { Window.focus("columns") }
}

pub view HiddenColumns() {
  line = sentences.hidden(plan.arranged.hidden) else return

  <div class="hidden-columns">
    <p>{line}</p>
    <button class="small" on.click={show_all()}>"Show all"</button>
  </div>
}
