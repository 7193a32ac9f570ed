// What a pointer does on the plan. A drag is tried out as it goes, and saved when it's let go.
import ../rules/grid { Area, Square }
import ../rules/routes
import ../rules/stations { Station, StationId }
import ./drafting
import ./plan
import ./selection

type Held = station(StationId, Station)

data Drag {
  held: Held,
  pointer: Int,
  revision: Int,
  from: Square,
  at: Square,
  refused: Area? = none,
}

var latest: Drag? = none

pub var hovered: Square? = none

// A drag is void once the plan has changed under it, as by Undo or from another tab.
live drag = if @latest?.revision == plan.revision { @latest } else { none }

// Where the held station would be, if something else weren't there.
pub live refused: Area? = if @drag is some(drag) { drag.refused } else { none }
pub live is_dragging = @drag is not none

pub fn press(square: Square, pointer: Int) {
  if @is_dragging { return }
  if drafting.is_drawing { return drafting.add(routes.step_at(plan.saved, square)) }
  held = take_hold(square) else return
  @latest = Drag { held, pointer, revision: plan.revision, from: square, at: square }
}

fn take_hold(square: Square) -> Held? {
  id = try plan.saved.station_at(square)
  selection.choose(:station(id))
  :station(id, plan.saved.stations[id])
}

pub fn move(square: Square, pointer: Int) {
  @hovered = square
  var moved = @drag else return
  if moved.pointer != pointer or moved.at == square { return }
  moved.at = square
  match moved.held {
    :station(id, station) => {
      shifted = station.shifted(square.x - moved.from.x, square.y - moved.from.y)
      moved.refused = if plan.try_out(:put_station(id, shifted)) { none } else { shifted.area() }
    }
  }

  @latest = moved
}

pub fn release(pointer: Int) {
  if @drag?.pointer != pointer { return }
  @latest = none
  plan.keep_trial()
}

pub fn leave() { @hovered = none }

pub fn cancel() {
  @latest = none
  plan.drop_trial()
}
