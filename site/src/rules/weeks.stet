// The same flights, a week earlier or later.
import ./journeys { Flight, Journey }
import ./search { Search }
import ./timetable
import ./trips { Trip }

pub table Week | days: Int | label: Str {
  earlier      | -7        | "A week earlier"
  later        | 7         | "A week later"
}

// There's none if the trip would be outside the timetable, or if a clock change spoils it.
pub fn Week.move(self, trip: Trip) -> Trip? {
  moved = Trip {
    outbound: try @move_journey(trip.outbound),
    inbound: try @move_journey(trip.inbound),
  }

  if is_on_offer(moved) { moved } else { none }
}

// The journey is put together afresh, since a clock change can shorten or lengthen its waits.
fn Week.move_journey(self, journey: Journey) -> Journey? {
  var moved = Journey(try @move_flight(journey.flights[0]))
  for i in 1..journey.flights.size {
    moved = try moved.followed_by(try @move_flight(journey.flights[i]))
  }

  moved
}

fn Week.move_flight(self, flight: Flight) -> Flight? {
  timetable.find_flight(flight.number, flight.leaves.day() + @days)
}

// Whether she could search for the trip's dates, and pick it from the two lists.
fn is_on_offer(trip: Trip) -> Bool {
  search = Search.of_trip(trip)
  trip.can_be_flown()
    and search.problem() is none
    and search.journeys(:outbound).has(trip.outbound)
    and search.journeys(:inbound).has(trip.inbound)
}
