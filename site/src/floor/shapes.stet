// Turns squares into the coordinates and paths of the plan's SVG.
import ../rules/grid { Heading, Square }
import ../rules/lanes { Lane, lane_count }
import ../rules/walking

// The side of a square, in the drawing's units.
pub const unit = 40

const lane_gap = 3
const corner_radius = 12

// How far a lane is from the middle of its squares. The last two wrap round to the near side, which
// leaves the first few, that are used most, around the middle.
pub fn lane_offset(lane: Lane) -> Int { ((lane + 2) % lane_count - 5) * lane_gap }

pub fn center(coordinate: Int) -> Int { coordinate * unit + unit / 2 }

pub fn tiles(squares: [Square]) -> Text {
  squares.map(square => "M{square.x * unit} {square.y * unit}h{unit}v{unit}h-{unit}z").join("")
}

// The edges that have one of the squares on just one side.
pub fn outline(squares: [Square]) -> Text {
  inside = Set.of(squares)
  var path = ""
  for square in squares {
    for side in Heading.all {
      if square.neighbor(side) is some(next) and inside.has(next) { continue }
      path.add(edge(square, side))
    }
  }

  path
}

fn edge(square: Square, side: Heading) -> Text {
  (left, top) = (square.x * unit, square.y * unit)
  match side {
    :north => "M{left} {top}h{unit}"
    :south => "M{left} {top + unit}h{unit}"
    :west => "M{left} {top}v{unit}"
    :east => "M{left + unit} {top}v{unit}"
  }
}

// A line through the middles of the squares, with rounded corners, shifted by `offset` both ways.
pub fn line(squares: [Square], offset: Int) -> Text {
  first = squares.first() else return ""
  var path = "M{point(first, first, offset)}"
  for i in 1..squares.size - 1 {
    (before, here, after) = (squares[i - 1], squares[i], squares[i + 1])
    if before.x == after.x or before.y == after.y { continue }
    path.add(
      "L{point(here, before, offset)}Q{point(here, here, offset)} {point(here, after, offset)}"
    )
  }

  last = squares[squares.size - 1]
  path + "L{point(last, last, offset)}"
}

// A line with a break wherever the squares skip, as when a route leaves a zone and enters it again.
pub fn broken_line(squares: [Square]) -> Text {
  var path = "", start = 0
  for end in 1..=squares.size {
    if end < squares.size and walking.distance(squares[end - 1], squares[end]) == 1 { continue }
    path.add(line(squares[start..end], 0))
    start = end
  }

  path
}

// The middle of a square, moved by a corner's radius toward a neighbor.
fn point(square: Square, toward: Square, offset: Int) -> Text {
  x = center(square.x) + (toward.x - square.x) * corner_radius
  y = center(square.y) + (toward.y - square.y) * corner_radius
  "{x + offset} {y + offset}"
}

// Breaks a name into at most two lines of `width` letters, since SVG doesn't wrap text.
pub fn name_lines(name: Str, width: Size) -> List<Text> {
  var lines = List<Text>()
  for word in name.words() {
    if edit lines.last() is some(last)
        and (lines.size == 2 or last.char_count() + word.char_count() < width) {
      last.add(" {word}")
    } else {
      lines.push(word)
    }
  }

  lines.map(text => shortened(text, width))
}

fn shortened(text: Str, width: Size) -> Text {
  if text.char_count() <= width { return text }
  "{text.first_chars(width - 1)}…"
}
