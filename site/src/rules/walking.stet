// Finds the way that a trolley would take from one square to another.
import ./grid { Area, Heading, Square }

const step_cost = 2
const turn_cost = 3

// This is dearer than any detour, so a walk only goes over a station when it's walled in. A route
// is then never missing, which would hide the dust along it.
const obstacle_cost = (step_cost + turn_cost) * grid.columns * grid.rows

// Leaving a square in one direction.
data Move { square: Square, heading: Heading }

// A move, the heading that follows it, and the cost of going that way to the end.
data Candidate { move: Move, then: Heading, cost: Int, estimate: Int }

// The heading to set out in, and for each move's index, the heading to take after it.
data Directions { first: Heading, after: List<Heading?> }

// Returns every square along the way, including both ends.
pub fn walk(from: Square, to: Square, obstacles: [Area]) -> List<Square> {
  // A walk can't jump over a dust zone.
  claim result.first() == from and result.last() == to
  claim is_unbroken(result)

  directions = search(from, to, obstacles)
  var squares: List<Square> = [from], move = Move { square: from, heading: directions.first }
  while move.square != to {
    move = Move {
      square: move.square.neighbor(move.heading) else panic("the search stays on the floor"),
      heading: directions.after[move.index()] else panic("the search came this way"),
    }

    squares.push(move.square)
  }

  squares
}

pub spec fn is_unbroken(squares: [Square]) -> Bool {
  every i in 1..squares.size { distance(squares[i - 1], squares[i]) == 1 }
}

pub fn distance(a: Square, b: Square) -> Int { (a.x - b.x).abs() + (a.y - b.y).abs() }

// `is_unbroken` is only worth something if this holds.
pub proof fn one_apart_is_side_by_side(a: Square, b: Square) {
  claim (distance(a, b) == 1)
    == ((a.x == b.x and a.y - b.y is -1 | 1) or (a.y == b.y and a.x - b.x is -1 | 1))
}

// This is A*. It works backward from the end, so that its directions can be followed forward.
fn search(from: Square, to: Square, obstacles: [Area]) -> Directions {
  var after: List<Heading?> = List.filled(grid.all_squares.size * Heading.all.size, none)
  var open = Heap<Candidate>()
  for heading in Heading.all {
    open.push(
      Candidate { move: Move { square: to, heading }, then: heading, cost: 0, estimate: 0 },
      is_better,
    )
  }

  loop {
    best = open.pop(is_better) else panic("every square can be reached")
    if after[best.move.index()] is not none { continue }
    after[best.move.index()] = best.then
    if best.move.square == from { return Directions { first: best.move.heading, after } }
    for heading in Heading.all {
      earlier = best.preceded_by(heading, from, obstacles) else continue
      if after[earlier.move.index()] is none { open.push(earlier, is_better) }
    }
  }
}

fn Candidate.preceded_by(self, heading: Heading, start: Square, obstacles: [Area]) -> Candidate? {
  square = try @move.square.neighbor(heading.opposite())
  var cost = @cost + step_cost
  if heading != @move.heading { cost += turn_cost }
  if obstacles.any(area => area.has(square)) { cost += obstacle_cost }
  estimate = cost + step_cost * distance(start, square)
  Candidate { move: Move { square, heading }, then: @move.heading, cost, estimate }
}

// Ties are settled by position and not by the order of the search. Otherwise, moving a station that
// isn't in a walk's way could flip the walk to another of the same cost.
fn is_better(a: Candidate, b: Candidate) -> Bool {
  if a.estimate != b.estimate { return a.estimate < b.estimate }
  if a.cost != b.cost { return a.cost < b.cost }
  if a.move != b.move { return a.move.index() < b.move.index() }
  Int(a.then) < Int(b.then)
}

fn Move.index(self) -> Int {
  (@square.y * grid.columns + @square.x) * Heading.all.size + Int(@heading)
}
