// The routes, as they're drawn on the plan.
import ../rules/products { ProductId }
import ../rules/routes { Stretch }
import ../state/selection
import ./shapes

pub view RouteLine(id: ProductId, stretches: [Stretch]) {
  live followed = selection.followed

  <g
    class="route lane-{shapes.lane(id)}"
    class.followed={@followed == id}
    class.faded={@followed is some(other) and other != id}
  >
    for i, stretch in stretches key i {
      <path class="line" d={shapes.line(stretch, shapes.lane_offset(id))}/>
      if @followed == id {
        <path class="beads" d={shapes.line(stretch, shapes.lane_offset(id))}/>
      }
    }
  </g>
}

// These go over the stations, since a stretch begins and ends under one.
pub view LitStretches() {
  <g class="glow">
    for i, place in selection.lit_places key i {
      if place is :squares(squares) {
        <path class="lit-stretch" d={shapes.broken_line(squares)}/>
      }
    }
  </g>
}
