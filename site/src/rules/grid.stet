// The floor is a grid of squares, each half a meter across.

pub const columns = 24
pub const rows = 16

pub type X = Int where 0 <= it < columns
pub type Y = Int where 0 <= it < rows

pub data Square { x: X, y: Y }

pub table Heading | dx: Int | dy: Int {
  east            | 1       | 0
  south           | 0       | 1
  west            | -1      | 0
  north           | 0       | -1
}

pub fn Heading.opposite(self) -> Heading { Heading.all[(Int(self) + 2) % 4] }

pub const all_squares: List<Square> =
  List.filled_by(columns * rows, i => Square { x: i % columns, y: i / columns })

pub proof fn is_listed(square: Square) {
  claim all_squares.has(square)

  prove all_squares[square.y * columns + square.x] == square
}

// Returns the square at these coordinates, or the nearest one if they're beyond a wall.
pub fn Square.nearest(x: Int, y: Int) -> Square {
  Square { x: x.clamp(0, columns - 1), y: y.clamp(0, rows - 1) }
}

// Returns none if a wall is in the way.
pub fn Square.neighbor(self, heading: Heading) -> Square? {
  Square { x: try X.of(@x + heading.dx), y: try Y.of(@y + heading.dy) }
}

pub fn column_name(x: X) -> Text { "{Char(u8('A') + u8(x))}" }

// Squares are named as on a map, from A1 in the top left corner.
pub fn Square.name(self) -> Text { "{column_name(@x)}{@y + 1}" }

pub fn Square.from_name(name: Str) -> Square? {
  all_squares.first_where(square => square.name() == name.trim().upper_ascii())
}

pub fn in_meters(squares: Size) -> Text {
  if squares % 2 == 0 { "{squares / 2} m" } else { "{squares / 2}.5 m" }
}

// A rectangle of squares, which includes its edges.
pub data Area { left: X, top: Y, right: X, bottom: Y } where left <= right and top <= bottom

pub fn Area.width(self) -> Int { @right - @left + 1 }
pub fn Area.height(self) -> Int { @bottom - @top + 1 }

pub fn Area.has(self, square: Square) -> Bool {
  @left <= square.x <= @right and @top <= square.y <= @bottom
}

pub fn Area.middle(self) -> Square {
  claim @has(result)

  Square { x: (@left + @right) / 2, y: (@top + @bottom) / 2 }
}

pub fn Area.square_nearest(self, target: Square) -> Square {
  claim @has(result)

  Square { x: target.x.clamp(@left, @right), y: target.y.clamp(@top, @bottom) }
}

pub fn Area.overlaps(self, other: Area) -> Bool {
  claim result == any square: Square { @has(square) and other.has(square) }

  // If they share any square, they share this one.
  spec corner = Square { x: max(@left, other.left), y: max(@top, other.top) }
  prove if @has(corner) and other.has(corner) {
    any square: Square { @has(square) and other.has(square) }
  }

  @left <= other.right and other.left <= @right and @top <= other.bottom and other.top <= @bottom
}

expect Square { x: 0, y: 0 }.name() == "A1" and Square { x: 23, y: 15 }.name() == "X16"
expect Square { x: 0, y: 3 }.neighbor(:west) is none
expect all_squares.all(square => Square.from_name(square.name()) == square)
expect ["", "A0", "A17", "Y1"].all(name => Square.from_name(name) is none)
expect in_meters(4) == "2 m" and in_meters(1) == "0.5 m"
