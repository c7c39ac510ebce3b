// What the two lists show. A row is a whole Trip, the cheapest that its journey can be part of, so
// a lowest price can't exist apart from the pair that has it.
import ./filters { Filters }
import ./journeys { Journey }
import ./trips { Side, Trip, pair }

// The journeys to choose among.
pub data Choices { outbound: List<Journey>, inbound: List<Journey> }

pub fn Choices.on(self, side: Side) -> read List<Journey> {
  if side == :outbound { @outbound } else { @inbound }
}

pub fn Choices.with_journeys(self, side: Side, journeys: [Journey]) -> Choices {
  claim result.on(side) == journeys and result.on(side.other()) == @on(side.other())

  match side {
    :outbound => Choices { ..self, outbound: journeys }
    :inbound => Choices { ..self, inbound: journeys }
  }
}

pub spec fn has_a_trip(choices: Choices, filters: Filters) -> Bool {
  any outbound in choices.outbound {
    any inbound in choices.inbound { filters.allow(Trip { outbound, inbound }) }
  }
}

pub fn best_trip_with(
  side: Side,
  journey: Journey,
  partners: [Journey],
  filters: Filters,
) -> Trip? {
  claim if result is some(best) {
    filters.allow(best) and best.leg(side) == journey and partners.has(best.leg(side.other()))
  }

  claim every partner in partners {
    trip = pair(side, journey, partner)
    if filters.allow(trip) { result is some(best) and best.price() <= trip.price() }
  }

  if not filters.allow_leg(side, journey) { return none }

  var found: Trip? = none
  for partner in partners {
    trip = pair(side, journey, partner)
    if found is some(best) and not trip.is_better_than(best) { continue }
    if filters.allow(trip) { found = trip }
  }

  found
}

pub fn offers(
  side: Side,
  journeys: [Journey],
  partners: [Journey],
  filters: Filters,
) -> List<Trip> {
  // Every lowest price belongs to a real pair that passes the filters.
  claim every offer in result {
    filters.allow(offer) and journeys.has(offer.leg(side)) and partners.has(offer.leg(side.other()))
  }

  // No pair that passes them has the same journey for less.
  claim every offer in result {
    every partner in partners {
      rival = pair(side, offer.leg(side), partner)
      if filters.allow(rival) { offer.price() <= rival.price() }
    }
  }

  // No journey is left out if it has a pair that passes them.
  claim every journey in journeys {
    every partner in partners {
      if filters.allow(pair(side, journey, partner)) { result.any(it => it.leg(side) == journey) }
    }
  }

  journeys.filter_map(journey => best_trip_with(side, journey, partners, filters))
}

pub fn lowest_price(trips: [Trip]) -> Int? {
  claim (result is none) == trips.is_empty()
  claim if result is some(lowest) {
    trips.any(it => it.price() == lowest) and trips.all(it => it.price() >= lowest)
  }

  trips.map(trip => trip.price()).min()
}
