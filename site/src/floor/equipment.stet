// The stations, as they're drawn on the plan.
import ../rules/grid { Area }
import ../rules/stations { Kind, Station, StationId }
import ../state/arranging
import ../state/drafting
import ../state/selection
import ./shapes { unit }

const inset = 3
const letters_per_square = 5
const line_height = 15

// Each is a line drawing, 36 wide and 28 high, round the origin.
table drawing(kind: Kind) -> Str {
  :mixer   => "M-14 14H16M-12 14V-8q0-6 6-6H10q4 0 4 4v3H-5V14M-2 1H16q0 11-9 11T-2 1M7-7V6"
  :bench   => "M-18 3H18M-15 3V14M15 3V14M-15 9H15M-9-9H9v7H-9zM-9-5.5h-7M9-5.5h7"
  :rack    => "M-14-14V11H14V-14M-14-6H14M-14 3H14M-9-6q3-8 6 0M3-6q3-8 6 0M-9 3q3-8 6 0M3 3q3-8 6 0M-11 14h2M9 14h2"
  :grinder => "M-12-14H8L2-5H-6zM-10-5H6V7H-10zM6 1h7V-7h5M-13 14H9M-8 7v7M4 7v7M-2 1h.1"
  :sieve   => "M-15-11H19M-13-11q0 14 12 14t12-14M-5-11V2M3-11V2M-11-4H9M-7 8v1M-1 8v1M5 8v1M-4 13v1M2 13v1"
  :oven    => "M-17-14H17V14H-17zM-17-6H17M-11-1H11V9H-11zM-12-10h1M-6-10h1M5-10h7"
  :packing => "M-14-7 0-14 14-7V7L0 14-14 7zM-14-7 0 0 14-7M0 0V14M-7-10.5 7-3.5"
}

pub view Equipment(id: StationId, station: Station) {
  live area = station.area()
  live width = @area.width() * unit
  live height = @area.height() * unit
  live lines = shapes.name_lines(station.name, @area.width() * letters_per_square - 2)
  live top = @height / 2 - @lines.size * line_height / 2

  <g
    class="station"
    class.lit={selection.lit_places.has(:station(id))}
    role="button"
    tabindex="0"
    aria-label={station.name}
    aria-description="At {station.corner.name()}. The arrow keys move it."
    aria-pressed={selection.station == id}
    on.keydown.enter.prevent={pick(id)}
    on.keydown.space.prevent={pick(id)}
    on.keydown.left.prevent={arranging.nudge(id, :west)}
    on.keydown.right.prevent={arranging.nudge(id, :east)}
    on.keydown.up.prevent={arranging.nudge(id, :north)}
    on.keydown.down.prevent={arranging.nudge(id, :south)}
    transform="translate({@area.left * unit} {@area.top * unit})"
  >
    <rect
      class="body"
      x={inset}
      y={inset}
      width={@width - 2 * inset}
      height={@height - 2 * inset}
      rx="8"
    />
    <path class="drawing" d={drawing(station.kind)} transform="translate({@width / 2} {@top})"/>
    for i, line in @lines key i {
      <text x={@width / 2} y={@top + 29 + i * line_height}>{line}</text>
    }
    if station.is_cleaned {
      <path class="drop" d="M{@width - 14} 9c3 4 5 6 5 8.5a5 5 0 0 1-10 0c0-2.5 2-4.5 5-8.5z"/>
    }
  </g>
}

fn pick(id: StationId) {
  if drafting.is_drawing { drafting.add(:stop(id)) } else { selection.choose(:station(id)) }
}

pub view Footprint(area: Area, ...rect) {
  <rect
    x={area.left * unit}
    y={area.top * unit}
    width={area.width() * unit}
    height={area.height() * unit}
    rx="10"
    ...
  />
}
