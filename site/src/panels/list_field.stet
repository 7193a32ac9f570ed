import page
import widgets/combobox { Option }
import ../state/picking { Entry, Field }
import ../state/typing

// A list of chips, with room to type the name of another.
pub view ListField(label: Str, field: Field) {
  var id = page.uuid()
  live listed = picking.listed(field)
  live offered = picking.offered(field, typing.text_in(field))

  // A field that goes with its panel gets no `on.focusout`.
  task close_with_panel {
    on_exit(() => typing.close_field(field))
    await until false
  }

  <div on.focusin={typing.set_focus(field, true)} on.focusout={typing.set_focus(field, false)}>
    <combobox.MultiSelect
      key={typing.times_cleared(field)}
      id="list-{@id}"
      aria-label={label}
      placeholder="Add…"
      chosen={@listed.map(option_for)}
      options={@offered.map(entry => choice_for(entry, @listed))}
      on.search={typing.type_in(field, value)}
      on.change={picking.record(field, value.map(number_of))}
      on.keydown={if typing.handle_key(event) { Window.focus("list-{@id}") }}
    />
  </div>
}

fn option_for(entry: Entry) -> Option { Option { value: "{entry.number}", label: entry.name } }

// The widget leaves out a choice that has a chip's value, so a listed entry's choice spells its
// number another way. Picking it adds nothing, since a list has each entry once.
fn choice_for(entry: Entry, listed: [Entry]) -> Option {
  if not listed.has(entry) { return option_for(entry) }
  Option { value: "{entry.number} again", label: "{entry.name} (already listed)" }
}

fn number_of(option: Option) -> Int {
  option.value.cut(' ').0.to_int() else panic("an option's value starts with its entry's number")
}
