// The tiles, the walls, and the dust that lies on the floor.
import ../rules/grid
import ../rules/shades
import ../rules/stations { Station, StationId }
import ../state/plan
import ../state/selection
import ./shapes { unit }

const width = grid.columns * unit
const height = grid.rows * unit

pub view Ground() {
  <defs>
    <pattern id="tiles" width={unit} height={unit} patternUnits="userSpaceOnUse">
      <rect class="tile" width={unit} height={unit}/>
    </pattern>
    for shade in 0..shades.shade_count {
      // Each powder's specks are offset, so that both show where two zones overlap.
      <pattern
        id="specks-{shade}"
        class="specks shade-{shade}"
        x={shade * 7}
        width="20"
        height="20"
        patternUnits="userSpaceOnUse"
      >
        <circle cx="3" cy="4" r="1.3"/>
        <circle cx="14" cy="8" r="0.9"/>
        <circle cx="8" cy="15" r="1.1"/>
      </pattern>
    }
  </defs>
  <rect width={width} height={height} fill="url(#tiles)"/>
  <rect class="wall" x="-2" y="-2" width={width + 4} height={height + 4} rx="3"/>
  <g class="ruler" aria-hidden="true">
    for x in 0..grid.columns {
      <text x={shapes.center(x)} y="-14">{grid.column_name(x)}</text>
    }
    for y in 0..grid.rows {
      <text x="-16" y={shapes.center(y)}>"{y + 1}"</text>
    }
  </g>
}

pub view DustZone(id: StationId, source: Station) {
  live squares = source.zone()
  live tiles = shapes.tiles(@squares)
  live is_blamed = selection.lit_causes.any(cause => cause.is_dust() and cause.origin() == id)
  live is_faded = not selection.lit_causes.is_empty() and not @is_blamed

  for powder in source.powders key powder {
    shade = plan.shade(powder)
    <g class="zone shade-{shade}" class.faded={@is_faded}>
      <path class="wash" d={@tiles}/>
      <path class="grain" d={@tiles} fill="url(#specks-{shade})"/>
      <path class="rim" d={shapes.outline(@squares)}/>
    </g>
  }
}
