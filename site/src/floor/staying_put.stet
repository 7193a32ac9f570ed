// Keeps the plan where it is on the screen while she works on it.
//
// A press swaps the panel under the plan, and a drag changes the lists beside it. Either can change
// the length of a scrolled page, which would move the plan under a pointer that's standing still.
import page { Rect }
import ../state/pointer

// Where the plan was in the window at the last press.
var plan_box = Rect { x: 0.0, y: 0.0, width: 0.0, height: 0.0 }

// How much of the panel under the plan was in view at the last press.
var panel_room = 0.0

// Call this with a press on the plan, before that has changed anything.
pub fn measure(press: PointerEvent) {
  @plan_box = Rect {
    x: press.client_x - press.x,
    y: press.client_y - press.y,
    width: press.width,
    height: press.height,
  }

  if page.rect("#panel-room") is some(panel) {
    @panel_room = (F64(Window.size().1) - panel.y).clamp(0.0, panel.height)
  }
}

// Pins the plan to the window while she holds something. The outer box keeps its place in the page.
pub view PinnedWhileHeld(width: Int, height: Int, children: view()) {
  <div style.aspect-ratio="{width} / {height}">
    <div
      class.pinned={pointer.is_dragging}
      style.--left="{@plan_box.x}px"
      style.--top="{@plan_box.y}px"
      style.--width="{@plan_box.width}px"
    >
      children()
    </div>
  </div>
}

// Gives each panel the room that the last one had, so that the plan doesn't jump as she lets go.
pub view PanelRoom(children: view()) {
  <div id="panel-room" style.--room="{@panel_room}px">children()</div>
}
