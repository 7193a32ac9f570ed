// Works out what would happen if a station stood somewhere else.
import ./bakery { Bakery }
import ./grid { Square }
import ./matrix
import ./stations { StationId }
import ./walking

// `change` is how many more contact marks the matrix would have, with the station's corner here.
pub data Spot { key corner: Square, change: Int }

// A cell with a supplier mark isn't counted, since no move could clear it.
pub fn contact_count(bakery: Bakery) -> Int {
  matrix.rows(bakery).sum(
    row => row.cells.count(cell => cell.has_contact_mark() and cell.supplier_warnings.is_empty())
  )
}

// Every other square that the station's corner could be on.
pub fn open_corners(bakery: Bakery, id: StationId) -> List<Square> {
  station = bakery.stations[id]
  grid.all_squares.filter(corner => {
    moved = station.placed(corner, station.is_turned)
    corner != station.corner and moved.corner == corner and bakery.has_room(id, moved.area())
  })
}

pub fn contact_count_at(bakery: Bakery, id: StationId, corner: Square) -> Int {
  station = bakery.stations[id]
  moved = station.placed(corner, station.is_turned)
  contact_count(bakery.after(:put_station(id, moved))) catch _ {
    panic("only open corners are tried")
  }
}

// The nearest of the spots with the fewest marks, if that's fewer than there are now.
pub fn best(spots: [Spot], from: Square) -> Spot? {
  claim (result is none) == every spot in spots { spot.change >= 0 }
  claim if result is some(chosen) {
    spots.has(chosen) and every spot in spots { chosen.change <= spot.change }
  }

  fewest = try spots.min_by(spot => spot.change)
  if fewest.change >= 0 { return none }
  spots
    .filter(spot => spot.change == fewest.change)
    .min_by(spot => walking.distance(from, spot.corner))
}
