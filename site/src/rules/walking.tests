import ./fixtures { at }

fn names(squares: [Square]) -> Text { squares.map(square => square.name()).join(" ") }

fn block(corner: Square) -> Area {
  far = Square.nearest(corner.x + 1, corner.y + 2)
  Area { left: corner.x, top: corner.y, right: far.x, bottom: far.y }
}

fn is_clear(square: Square, obstacles: [Area]) -> Bool {
  not obstacles.any(area => area.has(square))
}

// A flood fill, which shares nothing with the search.
fn has_clear_way(from: Square, to: Square, obstacles: [Area]) -> Bool {
  var seen = Set<Square>(), waiting: List<Square> = [from]
  while waiting.pop() is some(square) {
    if is_clear(square, obstacles) and seen.add(square) {
      waiting.extend(Heading.all.filter_map(heading => square.neighbor(heading)))
    }
  }

  seen.has(to)
}

test "on an empty floor, a walk turns at most once" {
  expect names(walk(at(0, 0), at(2, 2), [])) == "A1 B1 C1 C2 C3"
  expect names(walk(at(4, 4), at(4, 4), [])) == "E5"
}

test "a walk goes round a station" {
  expect names(walk(at(0, 0), at(3, 0), [block(at(1, 0))])) == "A1 A2 A3 A4 B4 C4 D4 D3 D2 D1"
}

test "a walk that's walled in goes over the wall" {
  wall = Area { left: 1, top: 0, right: 1, bottom: 15 }
  expect names(walk(at(0, 5), at(2, 5), [wall])) == "A6 B6 C6"
}

test "a walk keeps off the stations whenever it can" (
  from: Square,
  to: Square,
  corners: List<Square>,
) {
  obstacles = corners.map(block)
  expect walk(from, to, obstacles).all(square => is_clear(square, obstacles))
    == has_clear_way(from, to, obstacles)
}

test "a station that isn't in the way doesn't change a walk" (
  from: Square,
  to: Square,
  corners: List<Square>,
  extra: Square,
) {
  before = walk(from, to, corners.map(block))
  if before.any(square => block(extra).has(square)) { return }
  expect walk(from, to, corners.map(block) + [block(extra)]) == before
}

// A square counts 2, and a turn 3 more.
fn effort(squares: [Square]) -> Int {
  var total = 2 * (squares.size - 1)
  for i in 2..squares.size {
    if squares[i - 2].x != squares[i].x and squares[i - 2].y != squares[i].y { total += 3 }
  }

  total
}

// Spreads out from the start, and goes on from a square again whenever it gets there more easily.
fn least_effort(from: Square, to: Square, obstacles: [Area]) -> Int? {
  var least = Map<(Square, Heading), Int>(), waiting = Deque<(Square, Heading, Int)>()
  for heading in Heading.all { waiting.push_back((from, heading, 0)) }
  while waiting.pop_front() is some((square, heading, so_far)) {
    if not is_clear(square, obstacles) { continue }
    if least.get((square, heading)) is some(known) and known <= so_far { continue }
    least[(square, heading)] = so_far
    for next in Heading.all {
      neighbor = square.neighbor(next) else continue
      waiting.push_back((neighbor, next, so_far + if next == heading { 2 } else { 5 }))
    }
  }

  Heading.all.filter_map(heading => least.get((to, heading))).min()
}

test "a walk makes no needless detour, which could take it round a zone" (
  from: Square,
  to: Square,
  corners: [Square; 14],
) {
  set_time_limit(120s)
  obstacles = corners.map(block)
  if least_effort(from, to, obstacles) is some(least) {
    expect effort(walk(from, to, obstacles)) == least
  }
}
