// What would happen if the traveler changed one thing.
import ./filters { Filters, LegHours }
import ./journeys { Journey }
import ./offers { Choices, lowest_price }
import ./picks { Board, Picks }
import ./trips { Side }

pub table Concession | label: Str {
  outbound_hours     | "Fly out at any time"
  inbound_hours      | "Fly home at any time"
  stops              | "Allow more stops"
  overnight          | "Allow overnight waits"
  airline            | "Mix airlines"
  stay               | "Accept less time there"
  budget             | "Pay more"
}

pub fn Concession.apply(self, filters: Filters) -> Filters {
  match self {
    :outbound_hours => Filters { ..filters, outbound: LegHours {} }
    :inbound_hours => Filters { ..filters, inbound: LegHours {} }
    :stops => Filters { ..filters, max_stops: none }
    :overnight => Filters { ..filters, avoids_overnight: false }
    :airline => Filters { ..filters, needs_one_airline: false }
    :stay => Filters { ..filters, min_hours_there: 0 }
    :budget => Filters { ..filters, budget: none }
  }
}

// The concessions that would each make a trip possible, with its lowest price, cheapest first.
pub fn ways_out(choices: Choices, filters: Filters) -> List<(Concession, Int)> {
  var ways = List<(Concession, Int)>()
  for concession in Concession.all {
    looser = concession.apply(filters)
    if looser != filters and Board(choices, looser, Picks {}).lowest_price() is some(price) {
      ways.push((concession, price))
    }
  }

  ways.sorted_by(way => way.1)
}

// The lowest price in one side's list if it had these journeys, such as those of another day. It's
// none if that would cost her the pick on the other side.
pub fn lowest_price_among(journeys: [Journey], side: Side, board: Board, wanted: Picks) -> Int? {
  choices = match side {
    :outbound => Choices { ..board.choices, outbound: journeys }
    :inbound => Choices { ..board.choices, inbound: journeys }
  }

  next = Board(choices, board.filters, wanted)
  if board.picks.on(side.other()) is not none and next.picks.on(side.other()) is none {
    return none
  }

  lowest_price(next.list(side))
}
