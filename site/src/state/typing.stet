// Text that she has typed in a list's field, and that isn't recorded yet.
//
// Once she has left the field, `settle` records the text or refuses it. `clear` only empties the
// field, which is all that Escape does. No single event says that she has left, so `settle` has
// four callers:
// - `settle_once_left`, when a key or a click has taken the focus. That's the usual way.
// - `type_in`, if she types in another field while that task is still waiting.
// - `close_field`, since a field that goes with its panel never reports that it lost the focus.
// - `press` in ../floor/floor.stet, since a drag on the plan can't wait for that task, and a
//   finger that drags doesn't take the focus at all.
import unicode
import widgets/toasts
import ./mouse
import ./picking { Entry, Field }

data Typed { field: Field, text: Text, has_focus: Bool = true }

// Only one field has any text, since leaving a field clears it.
var pending: Typed? = none

// The widget keeps its own copy of the text, and the only way to empty that is to draw a new
// widget. So each field uses its count as a key. One count for all would redraw the field that she
// has just moved to, and take its focus.
var clear_counts = Map<Field, Int>()

pub fn text_in(field: Field) -> Text {
  if @pending is some(typed) and typed.field == field { typed.text } else { "" }
}

pub fn times_cleared(field: Field) -> Int { @clear_counts.get(field) else 0 }

pub fn type_in(field: Field, text: Str) {
  if @pending?.field != field { settle() }
  @pending = if text.is_empty() { none } else { Typed { field, text } }
}

pub fn set_focus(field: Field, has_focus: Bool) {
  if edit @pending is some(typed) and typed.field == field { typed.has_focus = has_focus }
}

pub fn close_field(field: Field) {
  if @pending?.field == field { settle() }
}

// Handles Escape, and an Enter that picked nothing. Returns true if that cleared the field.
pub fn handle_key(key: KeyEvent) -> Bool {
  typed = copy (@pending else return false)
  match key.key {
    "Escape" => clear(typed.field)
    "Enter" => add_or_refuse(typed, picking.offered(typed.field, typed.text).first())
    else => return false
  }

  key.stop_propagation()
  true
}

// Records what's typed, if it's an exact name, and otherwise says that it wasn't added.
pub fn settle() {
  typed = copy (@pending else return)
  named = if picking.is_in_plan(typed.field) {
    picking.exact(typed.field, typed.text)
  } else {
    none
  }

  add_or_refuse(typed, named)
}

fn add_or_refuse(typed: Typed, named: Entry?) {
  clear(typed.field)
  name = unicode.trim(typed.text)
  if name.is_empty() { return }
  if named is some(entry) {
    picking.add(typed.field, entry)
  } else {
    toasts.show("“{name}” wasn't added. Pick a name from the list.")
  }
}

fn clear(field: Field) {
  @pending = none
  @clear_counts.get_or_insert(field, 0) += 1
}

// A click takes the focus as its button goes down. A new mark rearranges the page, and would move
// the click's target, so this waits for the button to come up.
task settle_once_left {
  run while @pending?.has_focus == false and not mouse.is_button_down

  settle()
}
