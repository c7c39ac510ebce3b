// What the page suggests when no trip fits the filters.
import ./filters { Filters, LegHours, by_dinner }
import ./offers { Choices, has_a_trip }
import ./picks { Board, Picks }
import ./trips { Trip }

pub table Suggestion  | label: Str {
  outbound_hours      | "Fly out at any time"
  hours_before_dinner | "Fly home at any time before dinner"
  inbound_hours       | "Fly home at any time"
  stops               | "Allow more stops"
  overnight           | "Allow overnight waits"
  airline             | "Mix airlines"
  stay                | "Accept less time there"
  budget              | "Pay more"
}

pub fn Suggestion.apply(self, filters: Filters) -> Filters {
  // A suggestion never costs her a trip.
  claim every trip: Trip {
    if filters.allow(trip) { result.allow(trip) }
  }

  match self {
    :outbound_hours => Filters { ..filters, outbound: LegHours {} }
    :hours_before_dinner if not filters.is_home_by_dinner() => filters
    :hours_before_dinner => Filters { ..filters, inbound: LegHours { lands: by_dinner } }
    :inbound_hours => Filters { ..filters, inbound: LegHours {} }
    :stops => Filters { ..filters, max_stops: none }
    :overnight => Filters { ..filters, avoids_overnight: false }
    :airline => Filters { ..filters, needs_one_airline: false }
    :stay => Filters { ..filters, min_hours_there: 0 }
    :budget => Filters { ..filters, budget: none }
  }
}

// The suggestions that would each make a trip possible, with its lowest price, cheapest first.
pub fn suggestions_for(choices: Choices, filters: Filters) -> List<(Suggestion, Int)> {
  // Each price is the lowest of a real pair that passes the filters, once the suggestion is taken.
  claim every it in result { is_lowest_price(it.1, choices, it.0.apply(filters)) }

  // No suggestion that would help is left out.
  claim every suggestion: Suggestion {
    if would_help(suggestion, choices, filters) { result.any(it => it.0 == suggestion) }
  }

  // She never has to give up dinner to get a trip that's home in time for it.
  claim every suggestion: Suggestion {
    every outbound in choices.outbound {
      every inbound in choices.inbound {
        trip = Trip { outbound, inbound }
        is_gained = suggestion.apply(filters).allow(trip) and not filters.allow(trip)
        if is_gained and filters.is_home_by_dinner() and inbound.lands().minute_of_day() <= 1080 {
          result.any(
            it => it.0.apply(filters).is_home_by_dinner() and it.0.apply(filters).allow(trip)
          )
        }
      }
    }
  }

  claim every it in result { it.0.apply(filters) != filters }
  claim every i in 1..result.size { result[i - 1].1 <= result[i].1 }

  // At the same price, keeping dinner comes before giving it up.
  claim every later in 0..result.size {
    every earlier in 0..later {
      if result[earlier].0 == :inbound_hours and result[later].0 == :hours_before_dinner {
        result[earlier].1 < result[later].1
      }
    }
  }

  var offered = List<(Suggestion, Int)>()
  for at, suggestion in Suggestion.all {
    invariant every it in offered { is_lowest_price(it.1, choices, it.0.apply(filters)) }
    invariant every tried in Suggestion.all[..at] {
      if would_help(tried, choices, filters) { offered.any(it => it.0 == tried) }
    }

    looser = suggestion.apply(filters)
    if looser != filters and lowest_price_under(choices, looser) is some(price) {
      offered.push((suggestion, price))
    }
  }

  offered.sorted_by(it => (it.1, Int(it.0)))
}

// The least that a trip can cost with nothing picked.
pub fn lowest_price_under(choices: Choices, filters: Filters) -> Int? {
  claim if result is some(price) {
    is_lowest_price(price, choices, filters)
  } else {
    not has_a_trip(choices, filters)
  }

  Board(choices, filters, Picks {}).lowest_price()
}

spec fn is_lowest_price(price: Int, choices: Choices, filters: Filters) -> Bool {
  is_real = any outbound in choices.outbound {
    any inbound in choices.inbound {
      trip = Trip { outbound, inbound }
      filters.allow(trip) and trip.price() == price
    }
  }

  none_is_lower = every outbound in choices.outbound {
    every inbound in choices.inbound {
      trip = Trip { outbound, inbound }
      if filters.allow(trip) { price <= trip.price() }
    }
  }

  is_real and none_is_lower
}

spec fn would_help(suggestion: Suggestion, choices: Choices, filters: Filters) -> Bool {
  looser = suggestion.apply(filters)
  looser != filters and has_a_trip(choices, looser)
}
