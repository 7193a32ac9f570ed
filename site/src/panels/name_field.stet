import ../rules/names { Name }

// A heading that can be typed over. If it's left blank, the old name comes back.
pub view NameField(label: Str, name: Str, on.rename: Name) {
  // A new key replaces the field, and so discards what was typed in it.
  var refusals = 0

  <input
    aria-label={label}
    key={@refusals}
    value={name}
    on.change={if Name.of(value.trim()) is some(typed) { on.rename(typed) } else { @refusals += 1 }}
  />
}
