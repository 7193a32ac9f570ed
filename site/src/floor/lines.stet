// The routes, as they're drawn on the plan.
import ../rules/products { ProductId, Step }
import ../rules/routes { Stretch }
import ../rules/stations { StationId }
import ../state/drafting { Draft }
import ../state/plan
import ../state/pointer
import ../state/selection
import ./shapes { unit }

type Emphasis = usual | followed | faded

fn emphasis_of(id: ProductId) -> Emphasis {
  if drafting.is_drawing { return :faded }
  followed = selection.followed else return :usual
  if followed == id { :followed } else { :faded }
}

pub view Routes() {
  for row in plan.rows {
    <RouteLine id={row.id} stretches={row.stretches} emphasis={emphasis_of(row.id)}/>
  }
  if drafting.preview is some(row) {
    <RouteLine id={row.id} stretches={row.stretches} emphasis={:followed}/>
  }
  if drafting.draft is some(draft) { <NextStretch draft={draft}/> }
}

view RouteLine(id: ProductId, stretches: [Stretch], emphasis: Emphasis) {
  <g
    class="route lane-{plan.lane(id)}"
    class.followed={emphasis == :followed}
    class.faded={emphasis == :faded}
  >
    for i, stretch in stretches key i {
      line = shapes.line(stretch, shapes.lane_offset(plan.lane(id)))
      <path class="line" d={line}/>
      if emphasis == :followed { <path class="beads" d={line}/> }
    }
  </g>
}

// Shows where a click would take the route.
view NextStretch(draft: Draft) {
  last = draft.steps.last() else return
  next = routes.step_at(plan.saved, pointer.hovered else return)
  stretch = routes.stretches(plan.saved, [last, next])[0]

  <path
    class="route next lane-{plan.lane(draft.product)}"
    d={shapes.line(stretch, shapes.lane_offset(plan.lane(draft.product)))}
  />
}

pub view StepMarkers() {
  if drafting.draft is some(draft) {
    <Markers id={draft.product} route={draft.steps}/>
  } else if selection.followed is some(id) {
    <Markers id={id} route={plan.shown.products[id].route}/>
  }
}

view Markers(id: ProductId, route: [Step]) {
  <g class="markers lane-{plan.lane(id)}">
    for i, step in route key i {
      match step {
        :stop(station) => <StopNumber station={station} earlier={route[..i]}/>
        :bend(_) => {
          square = routes.square_of(plan.shown, step)
          offset = shapes.lane_offset(plan.lane(id))
          <circle
            class="bend"
            cx={shapes.center(square.x) + offset}
            cy={shapes.center(square.y) + offset}
            r="8"
          />
        }
      }
    }
  </g>
}

// If the route returns to a station, the later number goes beside the earlier one.
view StopNumber(station: StationId, earlier: [Step]) {
  corner = plan.shown.stations[station].corner
  visits = earlier.count(step => step == :stop(station))

  <g class="stop" transform="translate({corner.x * unit + 6 + visits * 22} {corner.y * unit + 6})">
    <circle r="12"/>
    <text>"{earlier.count(step => step is :stop(_)) + 1}"</text>
  </g>
}

// These go over the stations, since a stretch begins and ends under one.
pub view LitStretches() {
  <g class="glow">
    for i, place in selection.lit_places key i {
      if place is :squares(squares) {
        <path class="lit-stretch" d={shapes.broken_line(squares)}/>
      }
    }
  </g>
}
