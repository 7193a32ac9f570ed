// Finds every way in which an allergen could reach a product.
import ./allergens { Allergen }
import ./bakery { Bakery, Change }
import ./products { Product, ProductId }
import ./routes { Stretch }
import ./stations { Station, StationId }

// Each cause names a place on the plan: a station, or a stretch by its position in the route.
pub type Cause =
  | shared(station: StationId, other: ProductId)
  | dusted(station: StationId, source: StationId)
  | crossed(stretch: Int, source: StationId)

// The station that the allergen comes from.
pub fn Cause.origin(self) -> StationId {
  match self {
    :shared(origin, _) | :dusted(_, origin) | :crossed(_, origin) => origin
  }
}

// A cause is either shared equipment or dust, which may be at a stop or along a stretch.
pub fn Cause.is_sharing(self) -> Bool { self is :shared(_, _) }
pub fn Cause.is_dust(self) -> Bool { not @is_sharing() }

// This is the definition of contact, which `causes` is proved to follow.
pub spec fn is_cause(
  bakery: Bakery,
  id: ProductId,
  stretches: [Stretch],
  allergen: Allergen,
  cause: Cause,
) -> Bool {
  product = bakery.products.get(id) else return false
  match cause {
    :shared(stop, other_id) => {
      station = bakery.stations.get(stop) else return false
      other = bakery.products.get(other_id) else return false
      other_id != id
        and other.is_made_with(bakery.pantry, allergen)
        and other.stops_at(stop)
        and product.stops_at(stop)
        and not station.is_cleaned
    }
    :dusted(stop, source_id) => {
      station = bakery.stations.get(stop) else return false
      source = bakery.stations.get(source_id) else return false
      product.stops_at(stop)
        and source.sheds(bakery.pantry, allergen)
        and source.reaches_into(station.area())
    }
    :crossed(index, source_id) => {
      stretch = stretches.get(index) else return false
      source = bakery.stations.get(source_id) else return false
      source.sheds(bakery.pantry, allergen) and stretch.any(square => source.reaches(square))
    }
  }
}

pub fn causes(
  bakery: Bakery,
  id: ProductId,
  stretches: [Stretch],
  allergen: Allergen,
) -> List<Cause> {
  require bakery.products.has(id)

  // No cause is made up, and none is missed.
  claim every cause: Cause {
    result.has(cause) == is_cause(bakery, id, stretches, allergen, cause)
  }

  // Most allergens are in no ingredient, and this runs for every cell at each step of a drag.
  if not bakery.pantry.any((_, item) => item.contains.has(allergen)) { return [] }
  product = bakery.products[id]
  others = carriers(bakery, id, allergen)
  var found = List<Cause>()
  for station_id, station in bakery.stations {
    invariant every cause: Cause {
      found.has(cause)
        == (not _rest.has(cause.origin()) and is_cause(bakery, id, stretches, allergen, cause))
    }

    if product.stops_at(station_id) and not station.is_cleaned {
      found.append(shared_uses(bakery, others, station_id))
    }

    if station.sheds(bakery.pantry, allergen) {
      found.append(dusted_stops(bakery, product, station_id, station))
      found.append(crossings(stretches, station_id, station))
    }
  }

  found
}

// The harm would be a cause that goes when she moves, edits or removes a station with no part in
// it. A route may find a new way round that station, so a crossing is judged on the same squares.
pub proof fn other_stations_keep_their_causes(
  before: Bakery,
  change: Change,
  changed: StationId,
  id: ProductId,
  stretches: [Stretch],
  allergen: Allergen,
  cause: Cause,
) {
  require change is :put_station(station, _) | :remove_station(station) and station == changed
  require match cause {
    :shared(stop, _) => stop != changed
    :dusted(stop, source) => stop != changed and source != changed
    :crossed(_, source) => source != changed
  }

  claim if before.after(change) returns after {
    is_cause(after, id, stretches, allergen, cause)
      == is_cause(before, id, stretches, allergen, cause)
  }
}

// Contact is reported under her own assumptions, so only her edit of a station may alter them.
pub proof fn assumptions_are_kept(before: Bakery, change: Change, id: StationId) {
  require not (change is :put_station(edited, _) and edited == id)
  claim if before.after(change) returns after {
    if before.stations.get(id) is some(was) and after.stations.get(id) is some(now) {
      now.powders == was.powders and now.reach == was.reach and now.is_cleaned == was.is_cleaned
    }
  }
}

// The other products that are made with an allergen.
fn carriers(bakery: Bakery, id: ProductId, allergen: Allergen) -> List<ProductId> {
  claim every other_id: ProductId {
    result.has(other_id)
      == (other_id != id
        and bakery.products.get(other_id) is some(other)
        and other.is_made_with(bakery.pantry, allergen))
  }

  bakery.products.keys()
    .filter(other => other != id and bakery.products[other].is_made_with(bakery.pantry, allergen))
}

fn shared_uses(bakery: Bakery, others: [ProductId], stop: StationId) -> List<Cause> {
  claim every cause: Cause {
    result.has(cause)
      == (cause is :shared(at, other_id)
        and at == stop
        and others.has(other_id)
        and bakery.products[other_id].stops_at(stop))
  }

  others
    .filter(other => bakery.products[other].stops_at(stop))
    .map(other => Cause.shared(stop, other))
}

fn dusted_stops(
  bakery: Bakery,
  product: Product,
  source_id: StationId,
  source: Station,
) -> List<Cause> {
  claim every cause: Cause {
    result.has(cause)
      == (cause is :dusted(stop, from)
        and from == source_id
        and product.stops_at(stop)
        and bakery.stations.get(stop) is some(station)
        and source.reaches_into(station.area()))
  }

  stops = bakery.stations.keys()
    .filter(stop => product.stops_at(stop) and source.reaches_into(bakery.stations[stop].area()))
  stops.map(stop => Cause.dusted(stop, source_id))
}

fn crossings(stretches: [Stretch], source_id: StationId, source: Station) -> List<Cause> {
  claim every cause: Cause {
    result.has(cause)
      == (cause is :crossed(index, from)
        and from == source_id
        and stretches.get(index) is some(stretch)
        and stretch.any(square => source.reaches(square)))
  }

  var found = List<Cause>()
  for index, stretch in stretches {
    if stretch.any(square => source.reaches(square)) { found.push(:crossed(index, source_id)) }
  }

  found
}
