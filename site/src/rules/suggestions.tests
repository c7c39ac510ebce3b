import ./filters { Hours }
import ./samples { morning_back, overnight_out }

test "each suggestion lifts the filter that it names" {
  // The only trip stops overnight, mixes airlines, stays 25 hours and costs $440.
  choices = Choices { outbound: [overnight_out], inbound: [morning_back] }
  small_hours = Hours { latest: 60 }
  (suggestion, strict) = each(
    (
      Suggestion.outbound_hours,
      Filters { outbound: LegHours { leaves: small_hours, lands: small_hours } },
    ),
    (
      Suggestion.inbound_hours,
      Filters { inbound: LegHours { leaves: small_hours, lands: Hours { earliest: 1200 } } },
    ),
    (Suggestion.stops, Filters { max_stops: 0 }),
    (Suggestion.overnight, Filters { avoids_overnight: true }),
    (Suggestion.airline, Filters { needs_one_airline: true }),
    (Suggestion.stay, Filters { min_hours_there: 26 }),
    (Suggestion.budget, Filters { budget: 439 }),
  )
  expect suggestions_for(choices, strict) == [(suggestion, 440)]
  expect suggestion.apply(strict) == Filters {}
}

test "with the dinner switch on, the return's hours can be lifted as far as dinner, or altogether" {
  // The only return lands at 18:00 exactly.
  choices = Choices { outbound: [overnight_out], inbound: [morning_back] }
  small_hours = Hours { latest: 60 }
  strict = Filters { inbound: LegHours { leaves: small_hours, lands: small_hours } }
  expect suggestions_for(choices, strict) == [(:hours_before_dinner, 440), (:inbound_hours, 440)]
  expect Suggestion.inbound_hours.apply(strict) == Filters {}
}

test "keeping dinner changes just the return's hours, and nothing if the switch is off" (
  filters: Filters,
) {
  kept = Filters { ..filters, inbound: LegHours { lands: Hours { earliest: 0, latest: 1080 } } }
  expect Suggestion.hours_before_dinner.apply(filters)
    == if filters.inbound.lands.latest <= 1080 { kept } else { filters }
}
