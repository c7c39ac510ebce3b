// What would happen if the traveler changed one thing.
import ./filters { Filters, LegHours, by_dinner }
import ./journeys { Journey }
import ./offers { Choices, lowest_price }
import ./picks { Board, Picks }
import ./trips { Side, Trip, pair }

pub table Concession  | label: Str {
  outbound_hours      | "Fly out at any time"
  hours_before_dinner | "Fly home at any time before dinner"
  inbound_hours       | "Fly home at any time"
  stops               | "Allow more stops"
  overnight           | "Allow overnight waits"
  airline             | "Mix airlines"
  stay                | "Accept less time there"
  budget              | "Pay more"
}

pub fn Concession.apply(self, filters: Filters) -> Filters {
  // A concession never costs her a trip.
  claim every trip: Trip {
    if filters.allow(trip) { result.allow(trip) }
  }

  match self {
    :outbound_hours => Filters { ..filters, outbound: LegHours {} }
    :hours_before_dinner if not filters.is_home_by_dinner() => filters
    :hours_before_dinner => Filters { ..filters, inbound: LegHours { lands: by_dinner } }
    :inbound_hours => Filters { ..filters, inbound: LegHours {} }
    :stops => Filters { ..filters, max_stops: none }
    :overnight => Filters { ..filters, avoids_overnight: false }
    :airline => Filters { ..filters, needs_one_airline: false }
    :stay => Filters { ..filters, min_hours_there: 0 }
    :budget => Filters { ..filters, budget: none }
  }
}

// The concessions that would each make a trip possible, with its lowest price, cheapest first.
pub fn ways_out(choices: Choices, filters: Filters) -> List<(Concession, Int)> {
  // Each price is the lowest of a real pair that passes the filters, once the concession is made.
  claim every way in result { is_lowest_price(way.1, choices, way.0.apply(filters)) }

  // No concession that would help is left out.
  claim every concession: Concession {
    if would_help(concession, choices, filters) { result.any(way => way.0 == concession) }
  }

  // She never has to give up dinner to get a trip that's home in time for it.
  claim every concession: Concession {
    every outbound in choices.outbound {
      every inbound in choices.inbound {
        trip = Trip { outbound, inbound }
        is_gained = concession.apply(filters).allow(trip) and not filters.allow(trip)
        if is_gained and filters.is_home_by_dinner() and inbound.lands().minute_of_day() <= 1080 {
          result.any(
            way => way.0.apply(filters).is_home_by_dinner() and way.0.apply(filters).allow(trip)
          )
        }
      }
    }
  }

  claim every way in result { way.0.apply(filters) != filters }
  claim every i in 1..result.size { result[i - 1].1 <= result[i].1 }

  // At the same price, keeping dinner comes before giving it up.
  claim every later in 0..result.size {
    every earlier in 0..later {
      if result[earlier].0 == :inbound_hours and result[later].0 == :hours_before_dinner {
        result[earlier].1 < result[later].1
      }
    }
  }

  var ways = List<(Concession, Int)>()
  for at, concession in Concession.all {
    invariant every way in ways { is_lowest_price(way.1, choices, way.0.apply(filters)) }
    invariant every tried in Concession.all[..at] {
      if would_help(tried, choices, filters) { ways.any(way => way.0 == tried) }
    }

    looser = concession.apply(filters)
    if looser != filters and lowest_price_under(choices, looser) is some(price) {
      ways.push((concession, price))
    }
  }

  ways.sorted_by(way => (way.1, Int(way.0)))
}

// The least that a trip can cost with nothing picked.
pub fn lowest_price_under(choices: Choices, filters: Filters) -> Int? {
  claim if result is some(price) {
    is_lowest_price(price, choices, filters)
  } else {
    not has_a_trip(choices, filters)
  }

  Board(choices, filters, Picks {}).lowest_price()
}

spec fn is_lowest_price(price: Int, choices: Choices, filters: Filters) -> Bool {
  is_real = any outbound in choices.outbound {
    any inbound in choices.inbound {
      trip = Trip { outbound, inbound }
      filters.allow(trip) and trip.price() == price
    }
  }

  none_is_lower = every outbound in choices.outbound {
    every inbound in choices.inbound {
      trip = Trip { outbound, inbound }
      if filters.allow(trip) { price <= trip.price() }
    }
  }

  is_real and none_is_lower
}

spec fn has_a_trip(choices: Choices, filters: Filters) -> Bool {
  any outbound in choices.outbound {
    any inbound in choices.inbound { filters.allow(Trip { outbound, inbound }) }
  }
}

spec fn would_help(concession: Concession, choices: Choices, filters: Filters) -> Bool {
  looser = concession.apply(filters)
  looser != filters and has_a_trip(choices, looser)
}

pub type Outlook = no_trips | drops_the_pick | lowest(price: Int)

// What one side's list would offer if it had these journeys, such as those of another day.
pub fn outlook_with(journeys: [Journey], side: Side, board: Board, wanted: Picks) -> Outlook {
  // A pick that's set aside now may be back then.
  spec then = Board(board.choices.with_journeys(side, journeys), board.filters, wanted)
  spec has_trips = has_a_trip(then.choices, board.filters)
  spec loses_the_pick =
    board.picks.on(side.other()) is some(picked) and then.picks.on(side.other()) != picked

  // She's told that there are no trips only if that's so, and is warned before she loses a pick.
  claim (result is :no_trips) == not has_trips
  claim (result is :drops_the_pick) == (has_trips and loses_the_pick)

  // The price is that of a real pair, which passes the filters and keeps the other side's pick.
  claim if result is :lowest(lowest) {
    any journey in journeys {
      any partner in board.choices.on(side.other()) {
        trip = pair(side, journey, partner)
        board.is_open(side.other(), partner)
          and board.filters.allow(trip)
          and trip.price() == lowest
      }
    }
  }

  // She'd be offered that price, and nothing for less.
  claim if result is :lowest(lowest) { then.list(side).any(offer => offer.price() == lowest) }
  claim every journey in journeys {
    every partner in board.choices.on(side.other()) {
      trip = pair(side, journey, partner)
      if not loses_the_pick and then.is_open(side.other(), partner) and board.filters.allow(trip) {
        result is :lowest(lowest) and lowest <= trip.price()
      }
    }
  }

  next = Board(board.choices.with_journeys(side, journeys), board.filters, wanted)
  price = lowest_price(next.list(side)) else return :no_trips
  if board.picks.on(side.other()) is some(picked) and next.picks.on(side.other()) != picked {
    return :drops_the_pick
  }

  prove every offer in next.list(side) {
    (journey, partner) = (offer.leg(side), offer.leg(side.other()))
    offer == pair(side, journey, partner)
      and journeys.has(journey)
      and board.is_open(side.other(), partner)
  }

  :lowest(price)
}
