// Builds every sensible journey between two airports from the timetable.
import ./airports { Airport }
import ./journeys { Journey, max_stops }
import ./timetable

pub fn leaving_on(from: Airport, to: Airport, day: Int) -> List<Journey> {
  claim every journey in result { journey.joins(from, to) and journey.leaves_on(day) }
  claim every journey in result { is_timetabled(journey) }

  var found = List<Journey>()
  var begun = timetable.departures(from, day).map(flight => Journey(flight))
  while begun.pop() is some(journey) {
    invariant every it in begun { it.flights[0].from == from and it.leaves_on(day) }

    // Only a journey that has reached its goal counts as found.
    invariant every it in found { it.joins(from, to) and it.leaves_on(day) }
    invariant begun.all(is_timetabled) and found.all(is_timetabled)

    if journey.to() == to {
      found.push(journey)
    } else if journey.stops() < max_stops and not is_detour(journey, to) {
      begun.append(continuations(journey))
    }
  }

  found.sorted_by(journey => (journey.leaves().utc, journey.lands().utc))
}

// The longest journeys land three days after they leave, and one that crosses the date line can
// land on the day before.
pub fn landing_on(from: Airport, to: Airport, day: Int) -> List<Journey> {
  claim every journey in result { journey.joins(from, to) and journey.lands_on(day) }
  claim every journey in result { is_timetabled(journey) }

  var found = List<Journey>()
  for leaving in day - 3..=day + 1 {
    invariant every it in found {
      it.joins(from, to) and it.lands_on(day) and is_timetabled(it)
    }

    found.append(leaving_on(from, to, leaving).filter(journey => journey.lands().day() == day))
  }

  found
}

pub spec fn is_timetabled(journey: Journey) -> Bool {
  every flight in journey.flights { timetable.lists(flight) }
}

// The ways to go on by one more flight.
fn continuations(journey: Journey) -> List<Journey> {
  claim every longer in result { longer.flights[0] == journey.flights[0] }
  claim if is_timetabled(journey) { result.all(is_timetabled) }

  (here, day) = (journey.to(), journey.lands().day())
  onward = timetable.departures(here, day) + timetable.departures(here, day + 1)
  onward.filter_map(next => journey.followed_by(next))
}

// Whether the journey is too far out of the way, even if it goes straight to its goal from here.
pub fn is_detour(journey: Journey, goal: Airport) -> Bool {
  flown = journey.flights.sum(flight => flight.from.km_to(flight.to))
  flown + journey.to().km_to(goal) > journey.from().km_to(goal) * 1.3 + 2000.0
}
