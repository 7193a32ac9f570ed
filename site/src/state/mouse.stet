// Whether a click is under way, anywhere on the page.

pub var is_button_down = false

// A tap's "mousedown" comes after its "pointerup", and a disabled button gets no "mouseup".
task follow_button {
  loop {
    await Window.wait_for(["mousedown"])
    @is_button_down = true
    await Window.wait_for(["mouseup", "pointerup", "pointercancel", "contextmenu"])
    @is_button_down = false
  }
}
