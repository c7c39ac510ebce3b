import ./filters { Hours, LegHours }
import ./samples { flight, journey, morning_out, weekend }

// The weekend's pairs cost:  red-eye  morning  noon
//                 morning      500      468     560
//                 evening      480      530     497
//                 overnight    390      440     450
fn prices(side: Side, filters: Filters) -> List<Int> {
  offers(side, weekend.on(side), weekend.on(side.other()), filters).map(it => it.price())
}

test "each journey gets its cheapest pair, which needn't have the cheapest partner" {
  expect prices(:outbound, Filters {}) == [468, 480, 390]
  expect prices(:inbound, Filters {}) == [390, 440, 450]
}

test "a filter on one leg raises the prices of the other" {
  expect prices(:inbound, Filters { avoids_overnight: true }) == [480, 468, 497]

  home_for_dinner = Filters { inbound: LegHours { lands: Hours { earliest: 720, latest: 1080 } } }
  expect prices(:outbound, home_for_dinner) == [468, 530, 440]
}

test "a journey with no partner isn't offered" {
  expect prices(:outbound, Filters { min_hours_there: 37 }) == [468, 497]
  expect prices(:inbound, Filters { min_hours_there: 48 }) == [560]
  expect prices(:inbound, Filters { budget: 389 }).is_empty()
  expect offers(:outbound, weekend.outbound, [], Filters {}).is_empty()
}

test "at one price, the quicker partner wins, and then the longer stay" {
  slow = journey([flight(:sfo, "17 12:00", :bos, "17 21:00")])
  early = journey([flight(:sfo, "17 06:00", :bos, "17 14:30")])
  late = journey([flight(:sfo, "17 09:00", :bos, "17 17:30")])
  partners = each([slow, early, late], [late, early, slow])
  expect best_trip_with(:outbound, morning_out, partners, Filters {})?.inbound == late
}
