import page
import widgets/combobox
import ../state/picking { Field }

// A list of chips, with room to type the name of another.
pub view ListField(label: Str, field: Field) {
  var id = page.uuid()

  // A field that goes with its panel gets no `on.focusout`.
  task leave_with_panel {
    on_exit(() => picking.leave(field))
    await until false
  }

  // The widget keeps its own text, so it's emptied by drawing a new one.
  <div on.focusin={picking.set_focus(field, true)} on.focusout={picking.set_focus(field, false)}>
    <combobox.MultiSelect
      key={picking.times_cleared(field)}
      id="list-{@id}"
      aria-label={label}
      placeholder="Add…"
      chosen={picking.chosen(field)}
      options={picking.offered(field, picking.text_in(field))}
      on.search={picking.type_in(field, value)}
      on.change={picking.record(field, value)}
      on.keydown={if picking.press(event) { Window.focus("list-{@id}") }}
    />
  </div>
}
