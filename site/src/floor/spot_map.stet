// A dot wherever the station's middle could be, with the contact marks that it would add or remove.
import ../rules/stations { Station, StationId }
import ../state/arranging
import ../state/scouting
import ./shapes { unit }

pub view SpotMap(id: StationId, station: Station) {
  live area = station.area()

  <g
    aria-hidden="true"
    transform="translate({@area.width() * unit / 2} {@area.height() * unit / 2})"
  >
    for spot in scouting.found {
      <g
        class="spot"
        role="presentation"
        class.fewer={spot.change < 0}
        class.more={spot.change > 0}
        transform="translate({spot.corner.x * unit} {spot.corner.y * unit})"
        on.pointerdown={event.stop_propagation()}
        on.click={arranging.move_to(id, spot.corner)}
      >
        <circle r={if spot.change == 0 { 3 } else { 13 }}/>
        if spot.change > 0 { <text>"+{spot.change}"</text> }
        if spot.change < 0 { <text>"−{-spot.change}"</text> }
      </g>
    }
  </g>
}
