// The selected station, and what the technologist assumes about it.
import icons { Icon }
import ../rules/grid
import ../rules/sentences
import ../rules/spots
import ../rules/stations { Reach, Station, StationId }
import ../state/arranging
import ../state/plan
import ../state/scouting
import ../state/selection
import ./close_button { CloseButton }
import ./name_field { NameField }

pub view StationPanel(id: StationId, station: Station) {
  <article class="panel" aria-label="Selected station">
    <header>
      <NameField label="Station name" name={station.name} on.rename={arranging.rename(id, value)}/>
      <button class="small" aria-pressed={scouting.is_on} on.click={scouting.toggle()}>
        <Icon name={icons.radar}/>"Try every spot"
      </button>
      if station.kind.length != station.kind.depth {
        <button class="ghost small" on.click={arranging.turn(id)}>
          <Icon name={icons.rotate_cw}/>"Turn"
        </button>
      }
      <button class="ghost small" on.click={arranging.remove(id)}>
        <Icon name={icons.trash_2}/>"Remove"
      </button>
      <CloseButton aria-label="Close the station" on.click={selection.choose(none)}/>
    </header>
    if scouting.is_on { <ScoutReport id={id} station={station}/> }
    <p class="muted users">{sentences.station_usage(plan.shown, id)}</p>
    <div class="columns">
      <DustSettings id={id} station={station}/>
      <div class="stack">
        <h3>"Sharing"</h3>
        <label>
          <input
            type="checkbox"
            role="switch"
            checked={station.is_cleaned}
            on.change={arranging.set_cleaned(id, checked)}
          />
          "Cleaned between products"
        </label>
        <small class="muted">
          "If you assume this, sharing the station isn't counted as contact. Dust that reaches it still is."
        </small>
      </div>
    </div>
  </article>
}

view ScoutReport(id: StationId, station: Station) {
  live fewer = scouting.found.count(spot => spot.change < 0)
  live more = scouting.found.count(spot => spot.change > 0)
  live has_supplier_marks =
    plan.rows.any(row => row.cells.any(cell => not cell.supplier_warnings.is_empty()))

  <div class="scout">
    <p role="status">
      if scouting.is_complete {
        "Each dot is a spot for its middle, so click one to try it. The total of contact marks "
        "falls at {@fewer} of the {scouting.found.size}, and rises at {@more}."
        if @has_supplier_marks { " Cells with a supplier mark aren't counted." }
      } else {
        "Trying every spot…"
      }
    </p>
    if scouting.is_complete and spots.best(scouting.found, station.corner) is some(best) {
      <button class="small" on.click={arranging.move_to(id, best.corner)}>
        "Move it for {-best.change} fewer"
      </button>
    }
  </div>
}

view DustSettings(id: StationId, station: Station) {
  <div class="stack wide">
    <h3>"Raises dust from"</h3>
    <div class="row">
      if plan.powders.is_empty() { <span class="muted">"The pantry has no powders."</span> }
      for powder in plan.powders key powder {
        <button
          class="small powder shade-{plan.shade(powder)}"
          aria-pressed={station.powders.has(powder)}
          on.click={arranging.toggle_powder(id, powder)}
        >
          <i class="swatch"></i>{plan.shown.pantry[powder].name}
        </button>
      }
    </div>
    if not station.powders.is_empty() { <ReachSlider id={id} reach={station.reach}/> }
    if sentences.dust_left_out(plan.shown, id) is some(note) {
      <small class="warning left-out">{note}</small>
    }
  </div>
}

view ReachSlider(id: StationId, reach: Reach) {
  // After a touch is cancelled, the browser keeps the slider where the finger left it, and may yet
  // report that as a change. So a new slider takes its place.
  var interruptions = 0

  // There's no `on.change` for a slide that ends where it began, even if Undo came in between.
  <div class="reach">
    <output>"Reach: " <b>{grid.in_meters(reach)}</b></output>
    <input
      key={@interruptions}
      type="range"
      aria-label="Dust reach"
      aria-valuetext={grid.in_meters(reach)}
      min="0"
      max={stations.max_reach}
      value={reach}
      on.input={arranging.try_reach(id, value)}
      on.change={plan.keep_trial()}
      on.pointerup={plan.keep_trial()}
      on.pointercancel={
        plan.drop_trial()
        @interruptions += 1
      }
    />
  </div>
}
