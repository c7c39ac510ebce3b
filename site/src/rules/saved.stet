// Finds journeys and trips again from their ids. An id comes from storage or a link and may say
// anything, so it only names flights, and all the rest comes from the timetable.
import ./journeys { Flight, Journey }
import ./routes { is_detour }
import ./search { Search, first_day, last_day }
import ./timetable
import ./trips { Trip }

pub fn find_trip(id: Str) -> Trip? {
  claim if result is some(found) { found.can_be_flown() }

  (out, some(back)) = id.cut('_') else return none
  trip = Trip { outbound: try find_journey(out), inbound: try find_journey(back) }
  if trip.can_be_flown() and Search.of_trip(trip).problem() is none { trip } else { none }
}

pub fn find_journey(id: Str) -> Journey? {
  var journey: Journey? = none
  for part in id.split('-') {
    flight = try find_flight(part)
    journey = if journey is some(so_far) { try so_far.followed_by(flight) } else { Journey(flight) }
  }

  // The Journey type keeps the other limits. This one depends on where the journey ends.
  whole = try journey
  if is_detour(whole, whole.to()) { none } else { whole }
}

fn find_flight(id: Str) -> Flight? {
  (number, some(day_text)) = id.cut('.') else return none
  day = try day_text.to_int()

  // A journey can run a few days past either end of the timetable.
  if not (first_day - 7 <= day <= last_day + 7) { return none }
  timetable.find_flight(try number.to_int(), day)
}
