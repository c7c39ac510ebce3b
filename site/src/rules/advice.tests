import ./filters { Hours }
import ./samples { evening_out, morning_back, morning_out, overnight_out, weekend }

test "each concession lifts the filter that it names" {
  // The only trip stops overnight, mixes airlines, stays 25 hours and costs $440.
  choices = Choices { outbound: [overnight_out], inbound: [morning_back] }
  small_hours = Hours { latest: 60 }
  (concession, strict) = each(
    (
      Concession.outbound_hours,
      Filters { outbound: LegHours { leaves: small_hours, lands: small_hours } },
    ),
    (
      Concession.inbound_hours,
      Filters { inbound: LegHours { leaves: small_hours, lands: Hours { earliest: 1200 } } },
    ),
    (Concession.stops, Filters { max_stops: 0 }),
    (Concession.overnight, Filters { avoids_overnight: true }),
    (Concession.airline, Filters { needs_one_airline: true }),
    (Concession.stay, Filters { min_hours_there: 26 }),
    (Concession.budget, Filters { budget: 439 }),
  )
  expect ways_out(choices, strict) == [(concession, 440)]
  expect concession.apply(strict) == Filters {}
}

test "with the dinner switch on, the return's hours can be lifted as far as dinner, or altogether" {
  // The only return lands at 18:00 exactly.
  choices = Choices { outbound: [overnight_out], inbound: [morning_back] }
  small_hours = Hours { latest: 60 }
  strict = Filters { inbound: LegHours { leaves: small_hours, lands: small_hours } }
  expect ways_out(choices, strict) == [(:hours_before_dinner, 440), (:inbound_hours, 440)]
  expect Concession.inbound_hours.apply(strict) == Filters {}
}

test "keeping dinner changes just the return's hours, and nothing if the switch is off" (
  filters: Filters,
) {
  kept = Filters { ..filters, inbound: LegHours { lands: Hours { earliest: 0, latest: 1080 } } }
  expect Concession.hours_before_dinner.apply(filters)
    == if filters.inbound.lands.latest <= 1080 { kept } else { filters }
}

// The morning return costs $468 with the morning flight out, and $530 with the evening one.
fn if_leaving(on_that_day: [Journey], now: [Journey], filters: Filters, wanted: Picks) -> Outlook {
  board = Board(Choices { ..weekend, outbound: now }, filters, wanted)
  outlook_with(on_that_day, :outbound, board, wanted)
}

const long_stay = Filters { min_hours_there: 37 }

test "another day's price keeps the other pick, and isn't given if that has no pair then" {
  wanted = Picks { inbound: morning_back }
  expect if_leaving([evening_out], [morning_out], Filters {}, Picks {}) == :lowest(480)
  expect if_leaving([evening_out], [morning_out], Filters {}, wanted) == :lowest(530)
  expect if_leaving([evening_out], [morning_out], long_stay, wanted) == :drops_the_pick
  expect if_leaving([overnight_out], [morning_out], long_stay, wanted) == :no_trips
}

test "another day's price allows for a pick that the day would bring back" {
  expect if_leaving([evening_out], [], Filters {}, Picks { inbound: morning_back }) == :lowest(530)

  // Here the first pick would come back and push out the return.
  both = Picks { outbound: evening_out, inbound: morning_back, first: :outbound }
  expect if_leaving(weekend.outbound, [morning_out], long_stay, both) == :drops_the_pick
}
