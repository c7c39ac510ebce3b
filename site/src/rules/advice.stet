// What would happen if the traveler changed one thing. Each price here comes from the Board that
// she would then get, so it's the one that she'll see.
import ./filters { Filters, LegHours }
import ./offers { Choices }
import ./picks { Board, Picks }

pub table Concession | label: Str {
  outbound_hours     | "Fly out at any time"
  inbound_hours      | "Fly home at any time"
  stops              | "Allow more stops"
  overnight          | "Allow overnight waits"
  airline            | "Mix airlines"
  stay               | "Accept less time there"
  budget             | "Pay more"
}

pub fn Concession.apply(self, filters: Filters) -> Filters {
  match self {
    :outbound_hours => Filters { ..filters, outbound: LegHours {} }
    :inbound_hours => Filters { ..filters, inbound: LegHours {} }
    :stops => Filters { ..filters, max_stops: none }
    :overnight => Filters { ..filters, avoids_overnight: false }
    :airline => Filters { ..filters, needs_one_airline: false }
    :stay => Filters { ..filters, min_hours_there: 0 }
    :budget => Filters { ..filters, budget: none }
  }
}

// The concessions that would each make a trip possible, with its lowest price, cheapest first.
pub fn ways_out(choices: Choices, filters: Filters, wanted: Picks) -> List<(Concession, Int)> {
  var ways = List<(Concession, Int)>()
  for concession in Concession.all {
    looser = concession.apply(filters)
    if looser != filters and Board(choices, looser, wanted).lowest_price() is some(price) {
      ways.push((concession, price))
    }
  }

  ways.sorted_by(way => way.1)
}
