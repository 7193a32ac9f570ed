// A station is a piece of equipment. This file says where one stands, and how far its dust goes.
import json { Json }
import ./allergens { Allergen }
import ./grid { Area, Square }
import ./ingredients { IngredientId, Pantry, Staple }
import ./names { Name }

pub const max_reach = 10

pub type StationId = distinct Int

// How far dust travels from a station's edge, in squares.
pub type Reach = Int where 0 <= it <= max_reach

pub table Kind | label: Str      | length: Int | depth: Int {
  mixer        | "Mixer"         | 2           | 2
  bench        | "Bench"         | 4           | 2
  rack         | "Cooling rack"  | 3           | 2
  grinder      | "Grinder"       | 2           | 2
  sieve        | "Sieve"         | 2           | 2
  oven         | "Oven"          | 3           | 2
  packing      | "Packing table" | 3           | 2
}

pub fn Kind.width(self, is_turned: Bool) -> Int {
  if is_turned { @depth } else { @length }
}

pub fn Kind.height(self, is_turned: Bool) -> Int {
  if is_turned { @length } else { @depth }
}

// `powders`, `reach` and `is_cleaned` are the technologist's assumptions. The last says that the
// station is cleaned between products, so that one leaves nothing on it for the next.
pub data Station {
  name: Name,
  kind: Kind,
  corner: Square,
  is_turned: Bool = false,
  powders: List<IngredientId> = [],
  reach: Reach = 2,
  is_cleaned: Bool = false,
}
  where corner.x + kind.width(is_turned) <= grid.columns,
    corner.y + kind.height(is_turned) <= grid.rows

pub Station is Json {
  version = 2
  fn upgrade(take old: StationV1) -> Station {
    Station {
      name: old.name,
      kind: old.kind,
      corner: old.corner,
      is_turned: old.is_turned,
      powders: old.powders.map(powder => powder.staple.id()),
      reach: old.reach,
      is_cleaned: old.is_cleaned,
    }
  }
}

// A station as it was saved before there was a pantry, when there were three kinds of dust.
data StationV1 {
  name: Name,
  kind: Kind,
  corner: Square,
  is_turned: Bool = false,
  powders: List<PowderV1> = [],
  reach: Reach = 2,
  is_cleaned: Bool = false,
}
  where corner.x + kind.width(is_turned) <= grid.columns,
    corner.y + kind.height(is_turned) <= grid.rows

pub StationV1 is Json

table PowderV1 | staple: Staple {
  flour        | :flour
  almond       | :ground_almonds
  hazelnut     | :ground_hazelnuts
}

// A station runs east from its corner for its kind's length, or south if it's turned.
pub spec fn Station.stands_on(self, square: Square) -> Bool {
  (east, south) = (square.x - @corner.x, square.y - @corner.y)
  (along, across) = if @is_turned { (south, east) } else { (east, south) }
  0 <= along < @kind.length and 0 <= across < @kind.depth
}

pub fn Station.area(self) -> Area {
  claim every square: Square { result.has(square) == @stands_on(square) }

  Area {
    left: @corner.x,
    top: @corner.y,
    right: @corner.x + @kind.width(@is_turned) - 1,
    bottom: @corner.y + @kind.height(@is_turned) - 1,
  }
}

// Returns the station with its top left corner at `corner`, or as near as the walls allow.
pub fn Station.placed(self, corner: Square, is_turned: Bool) -> Station {
  claim result == Station { ..self, corner: result.corner, is_turned }

  x = min(corner.x, grid.columns - @kind.width(is_turned))
  y = min(corner.y, grid.rows - @kind.height(is_turned))
  Station { ..self, corner: Square { x, y }, is_turned }
}

pub fn Station.shifted(self, dx: Int, dy: Int) -> Station {
  claim result == Station { ..self, corner: result.corner }

  @placed(Square.nearest(@corner.x + dx, @corner.y + dy), @is_turned)
}

// Returns the station as it is now, on the squares where it once stood.
pub fn Station.put_back(self, former: Station) -> Station {
  claim result
    == Station { ..former, name: @name, powders: @powders, reach: @reach, is_cleaned: @is_cleaned }

  Station { ..self, kind: former.kind, corner: former.corner, is_turned: former.is_turned }
}

pub fn Station.sheds(self, pantry: Pantry, allergen: Allergen) -> Bool {
  claim result == any id in @powders { pantry.has(id) and pantry[id].contains.has(allergen) }

  @powders.any(id => ingredients.contains(pantry, id, allergen))
}

// Returns the station without the dust of anything that the pantry doesn't have as a powder.
pub fn Station.stocked_from(self, pantry: Pantry) -> Station {
  claim result == Station { ..self, powders: result.powders }
  claim every id: IngredientId {
    result.powders.has(id) == (@powders.has(id) and pantry.has(id) and pantry[id].is_powder)
  }

  Station { ..self, powders: @powders.filter(id => ingredients.is_powder(pantry, id)) }
}

// Dust covers the station itself, and every square of which any part is nearer than the reach.
pub fn Station.reaches(self, square: Square) -> Bool {
  claim result == any own: Square { @stands_on(own) and drifts(own, square, @reach) }

  area = @area()
  across = squares_between(square.x, area.left, area.right)
  down = squares_between(square.y, area.top, area.bottom)

  // Dust that gets there at all does so from this square.
  spec nearest = area.square_nearest(square)
  prove @stands_on(nearest)
  area.has(square) or across * across + down * down < @reach * @reach
}

// Whether dust gets from one square to another, measured between their nearest points.
spec fn drifts(from: Square, to: Square, reach: Reach) -> Bool {
  (across, down) = (max((from.x - to.x).abs() - 1, 0), max((from.y - to.y).abs() - 1, 0))
  from == to or across * across + down * down < reach * reach
}

fn squares_between(at: Int, low: Int, high: Int) -> Int { max(0, max(low - at, at - high) - 1) }

// Whether dust reaches any part of the area.
pub fn Station.reaches_into(self, area: Area) -> Bool {
  claim result == any square: Square { area.has(square) and @reaches(square) }

  @reaches(area.square_nearest(@corner))
}

// The squares that the plan shades.
pub fn Station.zone(self) -> List<Square> {
  claim every square: Square { result.has(square) == @reaches(square) }

  prove every square: Square { grid.all_squares.has(square) } by { grid.is_listed(square) }
  grid.all_squares.filter(square => @reaches(square))
}

// A more cautious assumption never shrinks a zone.
pub proof fn longer_reach_covers_more(station: Station, reach: Reach, square: Square) {
  claim if reach >= station.reach and station.reaches(square) {
    Station { ..station, reach }.reaches(square)
  }
}
