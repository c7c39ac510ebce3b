// The same flights, a week earlier or later.
import ./filters { Filters }
import ./journeys { Flight, Journey }
import ./picks { Board, Picks, a_trip_on_offer_stays_whole }
import ./routes { is_timetabled }
import ./search { Search }
import ./timetable
import ./trips { Trip }

pub table Week | days: Int | label: Str {
  earlier      | -7        | "A week earlier"
  later        | 7         | "A week later"
}

// There's none if the trip would be outside the timetable, or if a clock change spoils it.
pub fn Week.move(self, trip: Trip) -> Trip? {
  spec days = if self == :later { 7 } else { -7 }
  claim if result is some(other) {
    repeats(other.outbound, trip.outbound, days) and repeats(other.inbound, trip.inbound, days)
  }

  // She's never sent to a week in which she'd miss her return, or that the timetable doesn't have.
  claim if result is some(other) { is_on_offer(other) }

  // Nor is a week refused when she could have found it by changing the dates.
  claim every other: Trip {
    if repeats(other.outbound, trip.outbound, days)
        and repeats(other.inbound, trip.inbound, days)
        and is_on_offer(other) {
      result == other
    }
  }

  moved = Trip {
    outbound: try @move_journey(trip.outbound),
    inbound: try @move_journey(trip.inbound),
  }

  if is_on_offer(moved) { moved } else { none }
}

// Whether it's the timetable's flights of the same numbers, each leaving so many days later.
spec fn repeats(other: Journey, journey: Journey, days: Int) -> Bool {
  is_timetabled(other)
    and other.flights.size == journey.flights.size
    and every i, flight in journey.flights {
      other.flights[i].number == flight.number
        and other.flights[i].leaves.day() == flight.leaves.day() + days
    }
}

// The journey is put together afresh, since a clock change can shorten or lengthen its waits.
fn Week.move_journey(self, journey: Journey) -> Journey? {
  claim if result is some(other) { repeats(other, journey, @days) }
  claim every other: Journey {
    if repeats(other, journey, @days) { result == other }
  }

  var moved = Journey(try @move_flight(journey.flights[0]))
  for i in 1..journey.flights.size {
    invariant moved.flights.size == i
    invariant every at in 0..i { @move_flight(journey.flights[at]) == moved.flights[at] }

    next = try @move_flight(journey.flights[i])

    // If the whole journey keeps the limits, so does each start of it.
    prove every other: Journey {
      if repeats(other, journey, @days) { moved.flights + [next] == other.flights[..i + 1] }
    }

    longer = moved.followed_by(next)
    moved = try longer
  }

  moved
}

fn Week.move_flight(self, flight: Flight) -> Flight? {
  timetable.find_flight(flight.number, flight.leaves.day() + @days)
}

// Whether she could search for the trip's dates, and pick it from the two lists.
fn is_on_offer(trip: Trip) -> Bool {
  search = Search.of_trip(trip)
  trip.can_be_flown()
    and search.problem() is none
    and search.journeys(:outbound).has(trip.outbound)
    and search.journeys(:inbound).has(trip.inbound)
}

// Clicking a week gives her exactly its trip, at the price that it showed, whatever her filters
// were.
pub proof fn moving_gives_the_trip(
  week: Week,
  trip: Trip,
  moved: Trip,
  filters: Filters,
  picks: Picks,
) {
  require week.move(trip) == moved

  claim if Search.of_trip(moved).choices() returns choices {
    if Board(choices, filters.lifted_for(moved), picks.replaced_by(moved)) returns board {
      board.picks.trip() == moved
        and board.picks.first == picks.first
        and board.lowest_price() == moved.price()
    }
  }

  if Search.of_trip(moved).choices() returns choices {
    a_trip_on_offer_stays_whole(choices, filters.lifted_for(moved), moved, picks.first)
  }
}

pub proof fn a_picked_trip_is_on_offer(
  search: Search,
  filters: Filters,
  wanted: Picks,
  trip: Trip,
) {
  require search.problem() is none and Board(search.choices(), filters, wanted).picks.trip() == trip

  claim is_on_offer(trip)

  prove Search.of_trip(trip) == search
}

// After a move either way, the way back is available, and gives the trip that she began with.
pub proof fn moving_back_undoes_it(there: Week, back: Week, trip: Trip, moved: Trip) {
  require is_on_offer(trip) and there.move(trip) == moved and back != there

  claim if back.move(moved) returns answer { answer == trip }

  // Her own flights are the timetable's, so her trip repeats the moved one too.
  prove is_timetabled(trip.outbound) and is_timetabled(trip.inbound)
  prove repeats(trip.outbound, moved.outbound, back.days)
  prove repeats(trip.inbound, moved.inbound, back.days)
}
