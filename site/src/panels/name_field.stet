import ../rules/names { Name }

// A heading that can be typed over. If it's left blank, the old name comes back.
pub view NameField(label: Str, name: Str, on.rename: Name, on.blank) {
  var typed: Text? = none

  fn keep_typed() {
    text = @typed.take() else return
    if Name.of(text.trim()) is some(new_name) { on.rename(new_name) } else { on.blank() }
  }

  // A finger on the plan removes the field while it has the focus, so it gets no `on.change`.
  task keep_at_press {
    run while @typed is not none

    await Window.wait_for_press_outside("#name")
    keep_typed()
  }

  <input
    id="name"
    aria-label={label}
    value={@typed else "{name}"}
    on.input={@typed = if value == name { none } else { value }}
    on.change={keep_typed()}
  />
}
