// The routes, as they're drawn on the plan.
import ../rules/products { ProductId }
import ../rules/routes { Stretch }
import ./shapes

pub view RouteLine(id: ProductId, stretches: [Stretch]) {
  <g class="route lane-{shapes.lane(id)}">
    for i, stretch in stretches key i {
      <path class="line" d={shapes.line(stretch, shapes.lane_offset(id))}/>
    }
  </g>
}
