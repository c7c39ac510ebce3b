// What a list would offer on another day.
import ./journeys { Journey }
import ./offers { has_a_trip, lowest_price }
import ./picks { Board, Picks }
import ./trips { Side, pair }

pub type Outlook = no_trips | drops_the_pick | lowest(price: Int)

// What one side's list would offer if it had these journeys, such as those of another day.
pub fn outlook_with(journeys: [Journey], side: Side, board: Board, wanted: Picks) -> Outlook {
  // A pick that's set aside now may be back then.
  spec then = Board(board.choices.with_journeys(side, journeys), board.filters, wanted)
  spec has_trips = has_a_trip(then.choices, board.filters)
  spec loses_the_pick =
    board.picks.on(side.other()) is some(picked) and then.picks.on(side.other()) != picked

  // She's told that there are no trips only if that's so, and is warned before she loses a pick.
  claim (result is :no_trips) == not has_trips
  claim (result is :drops_the_pick) == (has_trips and loses_the_pick)

  // The price is that of a real pair, which passes the filters and keeps the other side's pick.
  claim if result is :lowest(lowest) {
    any journey in journeys {
      any partner in board.choices.on(side.other()) {
        trip = pair(side, journey, partner)
        board.is_open(side.other(), partner)
          and board.filters.allow(trip)
          and trip.price() == lowest
      }
    }
  }

  // She'd be offered that price, and nothing for less.
  claim if result is :lowest(lowest) { then.list(side).any(offer => offer.price() == lowest) }
  claim every journey in journeys {
    every partner in board.choices.on(side.other()) {
      trip = pair(side, journey, partner)
      if not loses_the_pick and then.is_open(side.other(), partner) and board.filters.allow(trip) {
        result is :lowest(lowest) and lowest <= trip.price()
      }
    }
  }

  next = Board(board.choices.with_journeys(side, journeys), board.filters, wanted)
  price = lowest_price(next.list(side)) else return :no_trips
  if board.picks.on(side.other()) is some(picked) and next.picks.on(side.other()) != picked {
    return :drops_the_pick
  }

  prove every offer in next.list(side) {
    (journey, partner) = (offer.leg(side), offer.leg(side.other()))
    offer == pair(side, journey, partner)
      and journeys.has(journey)
      and board.is_open(side.other(), partner)
  }

  :lowest(price)
}
