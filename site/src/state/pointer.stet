// What a pointer does on the plan. A drag is tried out as it goes, and saved when it's let go.
import page { Rect }
import ../rules/grid { Area, Square }
import ../rules/products { ProductId }
import ../rules/routes { Grip }
import ../rules/stations { Station, StationId }
import ./drafting
import ./plan
import ./selection
import ./typing

// A press that never gets this many pixels from where it began is a click.
const least_travel = 4.0

type Held = station(StationId, Station) | route(ProductId, Grip)

data Drag {
  held: Held,
  pointer: Int,
  revision: Int,
  // Where the plan and the pointer were in the window, at the press.
  plan_box: Rect,
  start: (F64, F64),
  is_click: Bool = true,
  from: Square,
  at: Square,
  refused: Area? = none,
}

var latest: Drag? = none

pub var hovered: Square? = none

// How much of the panel under the plan was in view at the last press. The next panel gets that much
// room, since a shorter one would shorten a scrolled page, and the plan would jump as she let go.
pub var panel_room = 0.0

// A drag is void once the plan has changed under it, as by Undo or from another tab.
live drag = if @latest?.revision == plan.revision { @latest } else { none }

// Where the held station would be, if something else weren't there.
pub live refused: Area? = if @drag is some(drag) { drag.refused } else { none }
pub live is_dragging = @drag is not none

// Where the plan has to stay in the window, since the panels round it change as she drags.
pub live pinned: Rect? = @drag?.plan_box

pub live is_over_route = @hovered is some(square)
  and plan.rows.any(row => row.stretches.any(stretch => stretch.has(square)))

pub fn press(square: Square, event: PointerEvent) {
  if @is_dragging { return }
  if page.rect(".inspector") is some(panel) {
    @panel_room = (F64(Window.size().1) - panel.y).clamp(0.0, panel.height)
  }

  // If this were saved any later, it would void the drag.
  typing.settle()
  if drafting.is_drawing { return drafting.add(routes.step_at(plan.saved, square)) }
  held = find_hold(square) else return selection.choose(none)
  match held {
    :station(id, _) => selection.choose(:station(id))
    :route(id, _) => selection.choose(:product(id))
  }

  @latest = Drag {
    held,
    pointer: event.id,
    revision: plan.revision,
    plan_box: Rect {
      x: event.client_x - event.x,
      y: event.client_y - event.y,
      width: event.width,
      height: event.height,
    },
    start: (event.client_x, event.client_y),
    from: square,
    at: square,
  }
}

// Where routes run together, the one that stands out is taken.
fn find_hold(square: Square) -> Held? {
  if plan.saved.station_at(square) is some(id) { return :station(id, plan.saved.stations[id]) }
  for id in plan.saved.products.keys().sorted_by(other => other != selection.followed) {
    if routes.grip_at(plan.saved, plan.saved.products[id].route, square) is some(grip) {
      return :route(id, grip)
    }
  }

  none
}

pub fn move(square: Square, event: PointerEvent) {
  @hovered = square
  var moved = @drag else return
  if moved.pointer != event.id { return }
  travel = (event.client_x - moved.start.0).hypot(event.client_y - moved.start.1)
  if moved.is_click and travel < least_travel { return }
  moved.is_click = false
  @latest = moved
  if moved.at == square { return }
  moved.at = square
  match moved.held {
    :station(id, station) => {
      shifted = station.shifted(square.x - moved.from.x, square.y - moved.from.y)
      moved.refused = if plan.try_out(:put_station(id, shifted)) { none } else { shifted.area() }
    }
    :route(_, _) if square == moved.from => plan.drop_trial()
    :route(id, grip) =>
      plan.try_out(:set_route(id, grip.through(routes.step_at(plan.saved, square))))
  }

  @latest = moved
}

pub fn release(pointer: Int) {
  if @drag?.pointer != pointer { return }
  @latest = none
  plan.keep_trial()
}

pub fn leave() { @hovered = none }

pub fn cancel() {
  @latest = none
  plan.drop_trial()
}
