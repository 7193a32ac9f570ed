// Dragging a station or a route. A drag is tried out as it goes, and saved when it's let go.
import ../rules/grid { Area, Square }
import ../rules/products { ProductId }
import ../rules/routes { Grip }
import ../rules/stations { Station, StationId }
import ./plan
import ./selection

// A press that never gets this many pixels from where it began is a click.
const least_travel = 4.0

type Held = station(StationId, Station) | route(ProductId, Grip)

data Drag {
  held: Held,
  pointer: Int,
  revision: Int,
  // Where the pointer was in the window, at the press.
  start: (F64, F64),
  is_click: Bool = true,
  from: Square,
  at: Square,
  refused: Area? = none,
}

// The drag that she began and hasn't let go of. Read `drag`, which also knows if it still counts.
var unreleased: Drag? = none

pub var hovered: Square? = none

// A drag is void once the plan has changed under it, as by Undo or from another tab.
live drag = if @unreleased?.revision == plan.revision { @unreleased } else { none }

// Where the held station would be, if something else weren't there.
pub live refused: Area? = if @drag is some(drag) { drag.refused } else { none }
pub live is_dragging = @drag is not none

pub live is_over_route = @hovered is some(square)
  and plan.rows.any(row => row.stretches.any(stretch => stretch.has(square)))

// Selects the station or the route on this square, and starts to drag it.
pub fn take_hold(square: Square, event: PointerEvent) {
  held = find_hold(square) else return selection.choose(none)
  match held {
    :station(id, _) => selection.choose(:station(id))
    :route(id, _) => selection.choose(:product(id))
  }

  @unreleased = Drag {
    held,
    pointer: event.id,
    revision: plan.revision,
    start: (event.client_x, event.client_y),
    from: square,
    at: square,
  }
}

// Where routes run together, the one that stands out is taken.
fn find_hold(square: Square) -> Held? {
  if plan.saved.station_at(square) is some(id) { return :station(id, plan.saved.stations[id]) }
  for id in plan.saved.products.keys().sorted_by(other => other != selection.followed) {
    if routes.grip_at(plan.saved, plan.saved.products[id].route, square) is some(grip) {
      return :route(id, grip)
    }
  }

  none
}

pub fn move(square: Square, event: PointerEvent) {
  @hovered = square
  var moved = @drag else return
  if moved.pointer != event.id { return }
  travel = (event.client_x - moved.start.0).hypot(event.client_y - moved.start.1)
  if moved.is_click and travel < least_travel { return }
  moved.is_click = false
  if moved.at != square {
    moved.at = square
    try_out(edit moved)
  }

  @unreleased = moved
}

// Shows the plan as it would be if she let go here.
fn try_out(edit moved: Drag) {
  match moved.held {
    :station(id, station) => {
      shifted = station.shifted(moved.at.x - moved.from.x, moved.at.y - moved.from.y)
      moved.refused = if plan.try_out(:put_station(id, shifted)) { none } else { shifted.area() }
    }
    :route(_, _) if moved.at == moved.from => plan.drop_trial()
    :route(id, grip) =>
      plan.try_out(:set_route(id, grip.through(routes.step_at(plan.saved, moved.at))))
  }
}

pub fn release(pointer: Int) {
  if @drag?.pointer != pointer { return }
  @unreleased = none
  plan.keep_trial()
}

pub fn leave() { @hovered = none }

pub fn cancel() {
  @unreleased = none
  plan.drop_trial()
}
