fn grinder(reach: Reach) -> Station {
  Station { name: "Grinder", kind: :grinder, corner: Square { x: 0, y: 0 }, reach }
}

// Draws the top left corner of the floor, with a # for each square in the zone.
fn drawn_zone(station: Station) -> List<Text> {
  zone = station.zone()
  List.filled_by(
    7,
    y => List.filled_by(7, x => if zone.has(Square { x, y }) { "#" } else { "." }).join(""),
  )
}

test "a zone takes in each square that the reach gets into at all" {
  expect drawn_zone(grinder(4)) == [
    "######.",
    "######.",
    "######.",
    "######.",
    "######.",
    "#####..",
    ".......",
  ]
}

test "with no reach, dust still lies on the station itself" {
  expect grinder(0).zone().map(square => square.name()) == ["A1", "B1", "A2", "B2"]
}

test "a zone spreads the same distance on every side" {
  zone = grinder(1).placed(Square { x: 5, y: 5 }, false).zone()
  expect zone.size == 16 and zone[0].name() == "E5" and zone[15].name() == "H8"
}

test "a station stops at the walls, whichever way it's turned" {
  bench = Station { name: "Bench", kind: :bench, corner: Square { x: 0, y: 0 } }
  far = Square { x: 23, y: 15 }
  expect bench.placed(far, false).area() == Area { left: 20, top: 14, right: 23, bottom: 15 }
  expect bench.placed(far, true).area() == Area { left: 22, top: 12, right: 23, bottom: 15 }
}

test "each kind of station has its own size" {
  sizes = Kind.all.map(kind => {
    area = Station { name: "Station", kind, corner: Square { x: 0, y: 0 } }.area()
    "{kind.label} {area.width()}×{area.height()}"
  })

  expect sizes == [
    "Mixer 2×2", "Bench 4×2", "Cooling rack 3×2", "Grinder 2×2", "Sieve 2×2", "Oven 3×2",
    "Packing table 3×2",
  ]
}

// F7 is three squares across and four down from the grinder's corner, which makes five.
test "a square that's exactly at the reach is outside the zone" {
  expect not grinder(5).reaches(Square { x: 5, y: 6 })
  expect grinder(5).reaches(Square { x: 4, y: 6 }) and grinder(6).reaches(Square { x: 5, y: 6 })
}
