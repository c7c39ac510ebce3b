import ./filters { Filters }
import ./offers { Choices }
import ./samples { evening_out, morning_back, morning_out, overnight_out, weekend }

// The morning return costs $468 with the morning flight out, and $530 with the evening one.
fn if_leaving(on_that_day: [Journey], now: [Journey], filters: Filters, wanted: Picks) -> Outlook {
  board = Board(Choices { ..weekend, outbound: now }, filters, wanted)
  outlook_with(on_that_day, :outbound, board, wanted)
}

const long_stay = Filters { min_hours_there: 37 }

test "another day's price keeps the other pick, and isn't given if that has no pair then" {
  wanted = Picks { inbound: morning_back }
  expect if_leaving([evening_out], [morning_out], Filters {}, Picks {}) == :lowest(480)
  expect if_leaving([evening_out], [morning_out], Filters {}, wanted) == :lowest(530)
  expect if_leaving([evening_out], [morning_out], long_stay, wanted) == :drops_the_pick
  expect if_leaving([overnight_out], [morning_out], long_stay, wanted) == :no_trips
}

test "another day's price allows for a pick that the day would bring back" {
  expect if_leaving([evening_out], [], Filters {}, Picks { inbound: morning_back }) == :lowest(530)

  // Here the first pick would come back and push out the return.
  both = Picks { outbound: evening_out, inbound: morning_back, first: :outbound }
  expect if_leaving(weekend.outbound, [morning_out], long_stay, both) == :drops_the_pick
}
