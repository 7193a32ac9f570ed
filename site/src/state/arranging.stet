// Changes to the stations that are made with a key or a button.
import ../rules/grid { Heading }
import ../rules/stations { StationId }
import ./plan

// Moves a station by one square, or over whatever is in its way.
pub fn nudge(id: StationId, heading: Heading) {
  station = copy plan.saved.stations[id]
  for distance in 1..grid.columns {
    moved = station.shifted(heading.dx * distance, heading.dy * distance)
    if plan.make(:put_station(id, moved)) { return }
  }
}
