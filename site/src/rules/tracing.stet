// Follows a cause back to the place on the plan that lights up for it.
import ./allergens { Allergen }
import ./bakery { Bakery }
import ./contact { Cause }
import ./grid { Square }
import ./products { ProductId }
import ./routes { Stretch }
import ./stations { StationId }

// A stretch's place is just those of its squares that the dust covers.
pub type Place = station(StationId) | squares(List<Square>)

pub fn place_of(bakery: Bakery, stretches: [Stretch], cause: Cause) -> Place {
  claim match cause {
    :shared(stop, _) | :dusted(stop, _) => result == :station(stop)
    :crossed(index, source) => result is :squares(squares) and every square: Square {
      squares.has(square)
        == (stretches[index].has(square) and bakery.stations[source].reaches(square))
    }
  }

  match cause {
    :shared(station, _) | :dusted(station, _) => :station(station)
    :crossed(index, source) =>
      :squares(stretches[index].filter(square => bakery.stations[source].reaches(square)))
  }
}

// Every cause lights something up, and that is on the product's own route.
pub proof fn every_cause_has_a_place(
  bakery: Bakery,
  id: ProductId,
  stretches: [Stretch],
  allergen: Allergen,
  cause: Cause,
) {
  require contact.is_cause(bakery, id, stretches, allergen, cause)
  claim if place_of(bakery, stretches, cause) returns place {
    match place {
      :station(station) => bakery.stations.has(station) and bakery.products[id].stops_at(station)
      :squares(squares) => cause is :crossed(index, _)
        and not squares.is_empty()
        and every square in squares { stretches[index].has(square) }
    }
  }
}

// The stations that would be a cause of contact, but for the assumption that they're cleaned.
pub fn set_aside(bakery: Bakery, id: ProductId, allergen: Allergen) -> List<StationId> {
  claim every stop: StationId {
    result.has(stop)
      == (bakery.stations.get(stop) is some(station)
        and station.is_cleaned
        and bakery.products[id].stops_at(stop)
        and any other_id, other in bakery.products {
          other_id != id and other.stops_at(stop) and other.is_made_with(bakery.pantry, allergen)
        })
  }

  bakery.stations.keys().filter(stop => {
    bakery.stations[stop].is_cleaned
      and bakery.products[id].stops_at(stop)
      and bakery.products.any(
        (other_id, other) => other_id != id
          and other.stops_at(stop)
          and other.is_made_with(bakery.pantry, allergen)
      )
  })
}
