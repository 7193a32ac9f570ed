// The plan of the floor, layer by layer.
import ../rules/grid { Square }
import ../rules/routes
import ../state/drafting
import ../state/plan
import ../state/pointer
import ../state/selection
import ../state/typing
import ./equipment { Equipment, Footprint }
import ./ground { DustZone, Ground }
import ./lines { LitStretches, Routes, StepMarkers }
import ./shapes { unit }
import ./spot_map { SpotMap }
import ./staying_put { PinnedWhileHeld }

// The margin holds the ruler, along the top and the left.
const margin = 28
const wall = 4
const width = margin + grid.columns * unit + wall
const height = margin + grid.rows * unit + wall

pub view Floor() {
  <PinnedWhileHeld width={width} height={height}><Drawing/></PinnedWhileHeld>
}

view Drawing() {
  <svg
    id="floor"
    class.over-route={pointer.is_over_route}
    class.drawing={drafting.is_drawing}
    class.dragging={pointer.is_dragging}
    viewBox="-{margin} -{margin} {width} {height}"
    role="group"
    aria-label="Floor plan"
    on.pointerdown={press(event)}
    on.pointermove={pointer.move(square_under(event), event)}
    on.pointerup={pointer.release(event.id)}
    on.pointerleave={pointer.leave()}
    on.pointercancel={pointer.cancel()}
  >
    <Ground/>
    for id, station in plan.shown.stations key id {
      <DustZone id={id} source={station}/>
    }
    <Ghosts/>
    <Routes/>
    if selection.station is some(id) { <SpotMap id={id} station={plan.shown.stations[id]}/> }
    for id, station in plan.shown.stations key id {
      <Equipment id={id} station={station}/>
    }
    <LitStretches/>
    <StepMarkers/>
    if pointer.refused is some(area) { <Footprint class="refused" area={area}/> }
  </svg>
}

// Outlines where each station stood in the baseline, if it's no longer there.
view Ghosts() {
  for id, station in plan.baseline.stations key id {
    if plan.shown.stations.get(id)?.area() != station.area() {
      <Footprint class="former" area={station.area()}/>
    }
  }
}

// Only the main button counts, and a second finger is ignored.
fn press(event: PointerEvent) {
  if event.button != 0 or pointer.is_dragging { return }
  staying_put.measure(event)

  // If a typed name were saved any later, it would void the drag.
  typing.settle()
  square = square_under(event)
  if drafting.is_drawing {
    drafting.add(routes.step_at(plan.saved, square))
  } else {
    pointer.take_hold(square, event)
  }
}

fn square_under(event: PointerEvent) -> Square {
  scale = F64(width) / event.width
  Square.nearest(squares_along(event.x * scale), squares_along(event.y * scale))
}

fn squares_along(units: F64) -> Int { (units.to_int_clamped(0, width) - margin).floor_div(unit) }
