import widgets/combobox
import ../state/picking { Field }

// A list of chips, with room to type the name of another.
pub view ListField(label: Str, field: Field) {
  var typed = ""

  <div>
    <combobox.MultiSelect
      aria-label={label}
      placeholder="Add…"
      chosen={picking.chosen(field)}
      options={picking.offered(field, @typed)}
      on.search={@typed = value}
      on.change={picking.record(field, value)}
    />
  </div>
}
