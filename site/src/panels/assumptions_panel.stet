// While nothing is selected, this says what the matrix rests on.
import icons { Icon }
import ../rules/grid
import ../rules/guesses
import ../rules/sentences
import ../rules/stations { Station, StationId }
import ../state/plan
import ../state/selection

pub view AssumptionsPanel() {
  <article class="panel" aria-label="Your assumptions">
    <header>
      <h2>"Your assumptions"</h2>
      <p class="muted">"Select a station to change them, or a product to change its route."</p>
    </header>
    <dl>
      for powder in plan.powders key powder {
        <dt class="shade-{plan.shade(powder)}">
          <i class="swatch"></i>{sentences.dust(plan.shown, powder)}
        </dt>
        <Links
          found={plan.shown.stations.filter((_, station) => station.powders.has(powder))}
          shows_reach={true}
        />
      }
      <dt><Icon name={icons.droplet}/>"Cleaned"</dt>
      <Links
        found={plan.shown.stations.filter((_, station) => station.is_cleaned)}
        shows_reach={false}
      />
      <DustLeftOut/>
    </dl>
    <small class="muted">{sentences.method}</small>
  </article>
}

view DustLeftOut() {
  live found = guesses.stations_with_dust_left_out(plan.shown)

  if not @found.is_empty() {
    <dt class="warning"><Icon name={icons.wind}/>"Dust left out"</dt>
    <dd class="dust-left-out">
      for id in @found key id {
        text = sentences.with_dust_left_out(plan.shown, id)
        <button class="plain" aria-label="Open {text}" on.click={selection.choose(:station(id))}>
          {text}
        </button>
      }
    </dd>
  }
}

view Links(found: Map<StationId, Station>, shows_reach: Bool) {
  <dd>
    if found.is_empty() { <span class="muted">"No station"</span> }
    for id, station in found key id {
      <button
        class="plain"
        aria-label="Open {station.name}"
        on.click={selection.choose(:station(id))}
      >
        {station.name}
        if shows_reach { <b>" {grid.in_meters(station.reach)}"</b> }
      </button>
    }
  </dd>
}
