// Turns the weekly timetable in timetable.txt into the flights of particular days.
import ./airlines { Airline }
import ./airports { Airport }
import ./clock { hour, minutes_per_day, weekday }
import ./journeys { Dollars, Flight }

// A flight that's repeated every week. It leaves at the same local time all year.
data Service {
  airline: Airline,
  number: Int,
  from: Airport,
  to: Airport,
  leaves_at: Int,
  minutes: Int,
  base_fare: Dollars,
  weekdays: List<Bool>,
} where from != to and minutes > 0 and 0 <= leaves_at < minutes_per_day

const source: Str = embed "timetable.txt"

// The file is read while the page is built, so a mistake in it stops the build.
const services: List<Service> = source.lines()
  .filter(line => not line.is_blank() and not line.starts_with("#"))
  .flat_map(line => parse_line(line) else panic("timetable.txt has a line that can't be read"))

// What each weekday's flights cost, from Monday on, as a percentage of their base fares.
const demand = [100, 85, 85, 100, 115, 90, 120]

fn parse_line(line: Str) -> List<Service>? {
  words = line.words().list()
  [airline, first_number, from, to, takes, fare, days, ..] = words else return none
  if days.size != 7 { return none }

  var parsed = List<Service>()
  for i, departure in words[7..] {
    parsed.push(Service {
      airline: try Airline.from_name(airline),
      number: (try first_number.to_int()) + i,
      from: try Airport.from_name(from),
      to: try Airport.from_name(to),
      leaves_at: try parse_minutes(departure),
      minutes: try parse_minutes(takes),
      base_fare: try Dollars.of(try fare.to_int()),
      weekdays: days.bytes.map(letter => letter != '-'),
    })
  }

  parsed
}

fn parse_minutes(text: Str) -> Int? {
  (hours, some(minutes)) = text.cut(':') else return none
  (try hours.to_int()) * hour + (try minutes.to_int())
}

// Fares also wander by up to 15 points, in a way that's the same on every visit.
fn Service.fare_on(self, day: Int) -> Dollars {
  wander = ((@number * 7919 + day) * (day + 104_729)).floor_mod(1009) % 31 - 15
  @base_fare * (demand[weekday(day)] + wander) / 100
}

fn Service.flight_on(self, day: Int) -> Flight {
  // A flight takes the timetable's minutes, even on a night when either airport's clocks change.
  claim result.lands.utc - result.leaves.utc == @minutes
  claim (result.airline, result.number, result.from, result.to) == (@airline, @number, @from, @to)
  claim result.leaves.is_on(day) and result.fare == @fare_on(day)

  leaves = @from.time_on(day, @leaves_at)

  // No zone here skips the hour before midnight, but the proofs don't read the zones' rules.
  if leaves.day() != day { panic("a clock change moved a flight to another day") }
  Flight(@airline, @number, @from, @to, leaves, @minutes, @fare_on(day))
}

// Whether the timetable has this flight on its day, with these times and this fare.
pub spec fn lists(flight: Flight) -> Bool {
  day = flight.leaves.day()
  any service in services {
    service.weekdays[weekday(day)]
      and service.flight_on(day) returns _
      and service.flight_on(day) == flight
  }
}

// The flights that leave an airport on one day of its own calendar.
pub fn departures(airport: Airport, day: Int) -> List<Flight> {
  claim every flight in result { flight.from == airport and flight.leaves.is_on(day) }
  claim every flight in result { lists(flight) }

  services
    .filter(service => service.from == airport and service.weekdays[weekday(day)])
    .map(service => service.flight_on(day))
}

pub fn find_flight(number: Int, day: Int) -> Flight? {
  claim if result is some(found) {
    lists(found) and found.number == number and found.leaves.is_on(day)
  }

  claim every flight: Flight {
    if lists(flight) and flight.number == number and flight.leaves.day() == day { result == flight }
  }

  proof numbers_differ()
  service = try services.first_where(it => it.number == number and it.weekdays[weekday(day)])
  service.flight_on(day)
}

proof fn numbers_differ() {
  claim every one in services {
    every other in services { one.number != other.number or one == other }
  }
}
