// Tries the selected station in every open spot, a few at a time so that the page stays responsive.
import ../rules/spots { Spot }
import ../rules/stations { StationId }
import ./plan
import ./selection

const spots_per_frame = 4

var scouted: StationId? = none

pub var found: List<Spot> = []
pub var is_complete = false

pub live is_on = @scouted is not none and @scouted == selection.station

pub fn toggle() {
  @scouted = if @is_on { none } else { selection.station }
}

task try_every_spot {
  restart on @is_on, @scouted, plan.revision

  (@found, @is_complete) = ([], false)
  if not @is_on { return }
  id = @scouted else return
  bakery = copy plan.saved
  now = spots.contact_count(bakery)
  for i, corner in spots.open_corners(bakery, id) {
    if i % spots_per_frame == 0 { _ = await Window.next_frame() }
    @found.push(Spot { corner, change: spots.contact_count_at(bakery, id, corner) - now })
  }

  @is_complete = true
}
