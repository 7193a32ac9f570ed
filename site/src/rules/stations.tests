fn grinder(reach: Reach) -> Station {
  Station { name: "Grinder", kind: :grinder, corner: Square { x: 0, y: 0 }, reach }
}

// Draws the top left corner of the floor, with a # for each square in the zone.
fn drawn_zone(station: Station) -> List<Text> {
  zone = station.zone()
  List.filled_by(
    7,
    y => List.filled_by(7, x => if zone.has(Square { x, y }) { "#" } else { "." }).join(""),
  )
}

test "a zone takes in each square that the reach gets into at all" {
  expect drawn_zone(grinder(4)) == [
    "######.",
    "######.",
    "######.",
    "######.",
    "######.",
    "#####..",
    ".......",
  ]
}

test "with no reach, dust still lies on the station itself" {
  expect grinder(0).zone().map(square => square.name()) == ["A1", "B1", "A2", "B2"]
}

test "a zone spreads the same distance on every side" {
  zone = grinder(1).placed(Square { x: 5, y: 5 }, false).zone()
  expect zone.size == 16 and zone[0].name() == "E5" and zone[15].name() == "H8"
}

test "a station stops at the walls, whichever way it's turned" {
  bench = Station { name: "Bench", kind: :bench, corner: Square { x: 0, y: 0 } }
  far = Square { x: 23, y: 15 }
  expect bench.placed(far, false).area() == Area { left: 20, top: 14, right: 23, bottom: 15 }
  expect bench.placed(far, true).area() == Area { left: 22, top: 12, right: 23, bottom: 15 }
}
