// The plan of the floor, layer by layer.
import ../rules/grid
import ../state/plan
import ../state/selection
import ./equipment { Equipment }
import ./ground { DustZone, Ground }
import ./lines { LitStretches, RouteLine }
import ./shapes { unit }

// The margin holds the ruler, along the top and the left.
const margin = 28
const wall = 4
const width = margin + grid.columns * unit + wall
const height = margin + grid.rows * unit + wall

pub view Floor() {
  <svg
    id="floor"
    viewBox="-{margin} -{margin} {width} {height}"
    role="group"
    aria-label="Floor plan"
  >
    <Ground/>
    for id, station in plan.shown.stations key id {
      <DustZone id={id} source={station}/>
    }
    for row in plan.rows {
      <RouteLine id={row.id} stretches={row.stretches}/>
    }
    for id, station in plan.shown.stations key id {
      <Equipment id={id} station={station}/>
    }
    <LitStretches/>
  </svg>
}
