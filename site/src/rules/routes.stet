// Lays a route's steps out on the floor.
import ./bakery { Bakery }
import ./grid { Square }
import ./products { Step }
import ./walking

// The squares that a product crosses between one step of its route and the next.
pub type Stretch = List<Square>

// The step that a click on this square means.
pub fn step_at(bakery: Bakery, square: Square) -> Step {
  // A click anywhere on a station is a stop there, or its sharing would go unmarked.
  claim every id, station in bakery.stations { (result == :stop(id)) == station.stands_on(square) }
  claim if result is :bend(bent) { bent == square }

  if bakery.station_at(square) is some(id) { :stop(id) } else { :bend(square) }
}

// A bend that a station has been put on steps aside to the nearest open square.
pub fn square_of(bakery: Bakery, step: Step) -> Square {
  claim match step {
    :stop(id) => bakery.stations.get(id) is some(station) and station.stands_on(result)
    :bend(square) => result == square
      or (bakery.station_at(square) is not none and bakery.station_at(result) is none)
  }

  match step {
    :stop(id) => bakery.stations[id].area().middle()
    :bend(square) if bakery.station_at(square) is none => square
    :bend(square) => {
      open = grid.all_squares.filter(other => bakery.station_at(other) is none)
      open.min_by(other => walking.distance(square, other)) else square
    }
  }
}

pub fn stretches(bakery: Bakery, route: [Step]) -> List<Stretch> {
  claim result.size == max(route.size - 1, 0)
  claim every stretch in result { walking.is_unbroken(stretch) }
  claim every i in 0..result.size {
    result[i].first() == square_of(bakery, route[i])
      and result[i].last() == square_of(bakery, route[i + 1])
  }

  var found = List<Stretch>()
  for i in 1..route.size {
    found.push(
      stretch_between(bakery, square_of(bakery, route[i - 1]), square_of(bakery, route[i]))
    )
  }

  found
}

fn stretch_between(bakery: Bakery, from: Square, to: Square) -> Stretch {
  areas = bakery.stations.map((_, station) => station.area())
  walking.walk(from, to, areas.filter(area => not area.has(from) and not area.has(to)))
}

// A route that has been taken hold of, with an opening for the step that's being dragged.
pub data Grip { before: List<Step>, after: List<Step> }

// Takes hold of the bend on this square, or else of the stretch that crosses it.
pub fn grip_at(bakery: Bakery, route: [Step], square: Square) -> Grip? {
  // Only a bend is ever lifted out, so no stop is lost.
  claim if result is some(grip) {
    grip.before + grip.after == route
      or (route.get(grip.before.size) is some(:bend(lifted))
        and grip.before + [Step.bend(lifted)] + grip.after == route)
  }

  if route.find_where(step => step is :bend(_) and square_of(bakery, step) == square)
      is some(bend) {
    return Grip { before: route[..bend], after: route[bend + 1..] }
  }

  index = try stretches(bakery, route).find_where(stretch => stretch.has(square))
  Grip { before: route[..index + 1], after: route[index + 1..] }
}

// A step that's dragged onto its neighbor merges with it.
pub fn Grip.through(self, step: Step) -> List<Step> {
  claim result.has(step) and (result == @before + @after or result == @before + [step] + @after)

  if @before.last() == step or @after.first() == step { return @before + @after }
  @before + [step] + @after
}
