// The keyboard's shortcuts.
import widgets/shortcuts { Command }
import ./drafting
import ./plan
import ./pointer
import ./selection

type Shortcut = undo | redo | back_out

const commands: List<Command<Shortcut>> = [
  Command { id: Shortcut.undo, label: "Undo", keys: "mod+z" },
  Command { id: Shortcut.redo, label: "Redo", keys: "mod+shift+z" },
  Command { id: Shortcut.back_out, label: "Cancel or close", keys: "escape" },
]

var listener = shortcuts.Listener()

pub fn run_shortcut(key: KeyEvent) {
  match @listener.press(key, commands) else return {
    :undo if drafting.is_drawing => drafting.take_back()
    :undo => plan.step_back()
    :redo => if not drafting.is_drawing { plan.step_forward() }
    :back_out => back_out()
  }
}

fn back_out() {
  if pointer.is_dragging {
    pointer.cancel()
  } else if selection.traced is not none {
    selection.close_trace()
  } else if drafting.is_drawing {
    drafting.cancel()
  } else if selection.ingredient is not none {
    selection.choose(:pantry)
  } else {
    selection.choose(none)
  }
}
