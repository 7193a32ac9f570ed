// What a pointer does on the plan. A drag is tried out as it goes, and saved when it's let go.
import ../rules/grid { Area, Square }
import ../rules/products { ProductId }
import ../rules/routes { Grip }
import ../rules/stations { Station, StationId }
import ./drafting
import ./plan
import ./selection

type Held = station(StationId, Station) | route(ProductId, Grip)

data Drag {
  held: Held,
  pointer: Int,
  revision: Int,
  from: Square,
  at: Square,
  refused: Area? = none,
}

var latest: Drag? = none

pub var hovered: Square? = none

// A drag is void once the plan has changed under it, as by Undo or from another tab.
live drag = if @latest?.revision == plan.revision { @latest } else { none }

// Where the held station would be, if something else weren't there.
pub live refused: Area? = if @drag is some(drag) { drag.refused } else { none }
pub live is_dragging = @drag is not none

pub live is_over_route = @hovered is some(square)
  and plan.rows.any(row => row.stretches.any(stretch => stretch.has(square)))

pub fn press(square: Square, pointer: Int) {
  if @is_dragging { return }
  if drafting.is_drawing { return drafting.add(routes.step_at(plan.saved, square)) }
  held = find_hold(square) else return selection.choose(none)
  match held {
    :station(id, _) => selection.choose(:station(id))
    :route(id, _) => selection.choose(:product(id))
  }

  @latest = Drag { held, pointer, revision: plan.revision, from: square, at: square }
}

// Where routes run together, the one that stands out is taken.
fn find_hold(square: Square) -> Held? {
  if plan.saved.station_at(square) is some(id) { return :station(id, plan.saved.stations[id]) }
  for id in plan.saved.products.keys().sorted_by(other => other != selection.followed) {
    if routes.grip_at(plan.saved, plan.saved.products[id].route, square) is some(grip) {
      return :route(id, grip)
    }
  }

  none
}

pub fn move(square: Square, pointer: Int) {
  @hovered = square
  var moved = @drag else return
  if moved.pointer != pointer or moved.at == square { return }
  moved.at = square
  match moved.held {
    :station(id, station) => {
      shifted = station.shifted(square.x - moved.from.x, square.y - moved.from.y)
      moved.refused = if plan.try_out(:put_station(id, shifted)) { none } else { shifted.area() }
    }
    :route(_, _) if square == moved.from => plan.drop_trial()
    :route(id, grip) =>
      plan.try_out(:set_route(id, grip.through(routes.step_at(plan.saved, square))))
  }

  @latest = moved
}

pub fn release(pointer: Int) {
  if @drag?.pointer != pointer { return }
  @latest = none
  plan.keep_trial()
}

pub fn leave() { @hovered = none }

pub fn cancel() {
  @latest = none
  plan.drop_trial()
}
