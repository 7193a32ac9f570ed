// Changes to the stations that are made with a key or a button.
import widgets/toasts
import ../rules/fresh_ids
import ../rules/grid { Heading, Square }
import ../rules/ingredients { IngredientId, Staple }
import ../rules/names { Name }
import ../rules/stations { Kind, Reach, Station, StationId }
import ../rules/walking
import ./plan
import ./selection

// Moves a station by one square, or over whatever is in its way.
pub fn nudge(id: StationId, heading: Heading) {
  station = copy plan.saved.stations[id]
  for distance in 1..grid.columns {
    moved = station.shifted(heading.dx * distance, heading.dy * distance)
    if plan.make(:put_station(id, moved)) != :refused { return }
  }
}

// A new station goes as near to the middle of the floor as there's room.
pub fn add(kind: Kind) {
  id = fresh_ids.for_station(plan.saved, plan.baseline)
  station = Station {
    name: unused_name(kind),
    kind,
    corner: Square { x: 0, y: 0 },
    powders: ingredients.ids(usual_powders(kind)),
  }.stocked_from(plan.saved.pantry)

  middle = Square { x: grid.columns / 2, y: grid.rows / 2 }
  for corner in grid.all_squares.sorted_by(square => walking.distance(square, middle)) {
    match plan.make(:put_station(id, station.placed(corner, false))) {
      :done => return selection.choose(:station(id))
      :out_of_date => return
      :refused => continue
    }
  }

  toasts.show("There's no room for another {kind.label.lower_ascii()}.")
}

table usual_powders(kind: Kind) -> List<Staple> {
  :sieve   => [:flour]
  :grinder => [:ground_almonds]
  else     => []
}

fn unused_name(kind: Kind) -> Name {
  names.numbered(kind.label, plan.saved.stations.map((_, station) => station.name))
}

pub fn move_to(id: StationId, corner: Square) {
  station = plan.saved.stations[id]
  plan.make(:put_station(id, station.placed(corner, station.is_turned)))
}

pub fn turn(id: StationId) {
  station = plan.saved.stations[id]
  turned = station.placed(station.corner, not station.is_turned)
  if plan.make(:put_station(id, turned)) == :refused {
    toasts.show("There's no room to turn it here.")
  }
}

pub fn remove(id: StationId) {
  routes = plan.saved.products.count((_, product) => product.stops_at(id))
  name = copy plan.saved.stations[id].name
  if plan.make(:remove_station(id)) == :done {
    toasts.show("Removed {name} from the floor, and from {routes.with_noun("route", "routes")}.")
  }
}

pub fn rename(id: StationId, name: Name) {
  plan.make(:put_station(id, Station { ..plan.saved.stations[id], name }))
}

pub fn set_cleaned(id: StationId, is_cleaned: Bool) {
  plan.make(:put_station(id, Station { ..plan.saved.stations[id], is_cleaned }))
}

pub fn toggle_powder(id: StationId, toggled: IngredientId) {
  station = plan.saved.stations[id]
  powders = ingredients.powders(plan.saved.pantry)
    .filter(powder => station.powders.has(powder) != (powder == toggled))
  plan.make(:put_station(id, Station { ..station, powders }))
}

pub fn try_reach(id: StationId, reach: Reach) {
  plan.try_out(:put_station(id, Station { ..plan.saved.stations[id], reach }))
}
