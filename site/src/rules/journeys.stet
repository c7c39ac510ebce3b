// A journey is one or more flights that a traveler can really take, one after another.
import ./airlines { Airline }
import ./airports { Airport }
import ./clock { Time, hour, is_overnight, minutes_between, reaches_the_night }

pub const max_stops = 2
const longest_wait_by_day = 6 * hour
const longest_wait_overnight = 15 * hour

pub type Dollars = Int where it >= 0

// Only Flight.new makes a Flight, so these claims hold for every one that the page shows.
pub type Flight {
  pub readonly airline: Airline,
  pub readonly number: Int,
  pub readonly from: Airport,
  pub readonly to: Airport,
  pub readonly leaves: Time,
  pub readonly lands: Time,
  pub readonly fare: Dollars,
}
  // Each time is on the clocks of the airport where it happens.
  claim @from.shows(@leaves) and @to.shows(@lands)
  // It goes somewhere else, and takes some time.
  claim @from != @to and @leaves.utc < @lands.utc

pub fn Flight.new(
  airline: Airline,
  number: Int,
  from: Airport,
  to: Airport,
  leaves: Time,
  minutes: Int,
  fare: Dollars,
) -> Flight {
  require from != to and minutes > 0
  proved require from.shows(leaves)

  Flight { airline, number, from, to, leaves, lands: to.time_at(leaves.utc + minutes), fare }
}

pub fn Flight.minutes(self) -> Int { minutes_between(@leaves, @lands) }

pub fn connects(first: Flight, next: Flight) -> Bool {
  claim result
    == (next.from == first.to and next.leaves.utc >= first.lands.utc + next.from.minimum_connection)

  first.to == next.from and minutes_between(first.lands, next.leaves) >= first.to.minimum_connection
}

// Only this file can make a Journey, so these claims hold for every one that the page shows.
pub type Journey { pub readonly flights: List<Flight> }
  claim @flights.size >= 1
  claim every i in 1..@flights.size {
    @flights[i].from == @flights[i - 1].to
      and @flights[i].leaves.utc - @flights[i - 1].lands.utc >= @flights[i].from.minimum_connection
  }
  claim is_within_the_limits(@flights)

// README.md's limits on stops, repeated airports and waits.
spec fn is_within_the_limits(flights: [Flight]) -> Bool {
  visits_nowhere_twice = every later in 0..flights.size {
    every earlier in 0..=later { flights[earlier].from != flights[later].to }
  }

  has_no_long_wait = every i in 1..flights.size {
    flights[i].leaves.utc - flights[i - 1].lands.utc
      <= if sleeps_before(flights, i) { 900 } else { 360 }
  }

  sleeps_at_most_once = every later in 1..flights.size {
    every earlier in 1..later {
      not (sleeps_before(flights, earlier) and sleeps_before(flights, later))
    }
  }

  flights.size <= 3 and visits_nowhere_twice and has_no_long_wait and sleeps_at_most_once
}

spec fn sleeps_before(flights: [Flight], i: Int) -> Bool {
  0 < i < flights.size and reaches_the_night(flights[i - 1].lands, flights[i].leaves)
}

pub fn Journey.new(flight: Flight) -> Journey {
  claim result.flights == [flight]

  Journey { flights: [flight] }
}

// This journey with one more flight, or none if that can't be caught or would break a limit.
pub fn Journey.followed_by(self, next: Flight) -> Journey? {
  claim (result is not none)
    == (connects(@last_flight(), next) and is_within_the_limits(@flights + [next]))
  claim if result is some(longer) { longer.flights == @flights + [next] }

  if not connects(@last_flight(), next) or @stops() >= max_stops { return none }
  if @flights.any(flown => flown.from == next.to) { return none }
  if not @can_bear(Wait(@last_flight(), next)) { return none }
  Journey { flights: @flights + [next] }
}

fn Journey.can_bear(self, wait: Wait) -> Bool {
  if wait.is_overnight() {
    wait.minutes() <= longest_wait_overnight and not @has_overnight_wait()
  } else {
    wait.minutes() <= longest_wait_by_day
  }
}

pub fn Journey.last_flight(self) -> Flight { @flights[@flights.size - 1] }
pub fn Journey.from(self) -> Airport { @flights[0].from }
pub fn Journey.to(self) -> Airport { @last_flight().to }
pub fn Journey.leaves(self) -> Time { @flights[0].leaves }
pub fn Journey.lands(self) -> Time { @last_flight().lands }
pub fn Journey.stops(self) -> Int { @flights.size - 1 }
pub fn Journey.fare(self) -> Int { @flights.sum(flight => flight.fare) }

pub spec fn Journey.joins(self, from: Airport, to: Airport) -> Bool {
  @flights[0].from == from and @flights[@flights.size - 1].to == to
}

pub spec fn Journey.leaves_on(self, day: Int) -> Bool { @flights[0].leaves.is_on(day) }

pub spec fn Journey.lands_on(self, day: Int) -> Bool {
  @flights[@flights.size - 1].lands.is_on(day)
}

pub fn Journey.minutes(self) -> Int {
  claim result == minutes_flying_and_waiting(@flights)

  minutes_between(@leaves(), @lands())
}

spec fn minutes_flying_and_waiting(flights: [Flight]) -> Int {
  claim if flights.size > 0 {
    result == flights[flights.size - 1].lands.utc - flights[0].leaves.utc
  }

  last = flights.last() else return 0
  earlier = flights[..flights.size - 1]
  waiting = if earlier.last() is some(before) { last.leaves.utc - before.lands.utc } else { 0 }
  minutes_flying_and_waiting(earlier) + waiting + (last.lands.utc - last.leaves.utc)
}

pub fn Journey.is_all_on(self, airline: Airline) -> Bool {
  @flights.all(flight => flight.airline == airline)
}

// The time on the ground between two flights.
pub data Wait { airport: Airport, starts: Time, ends: Time }

pub fn Wait.new(first: Flight, next: Flight) -> Wait {
  Wait { airport: first.to, starts: first.lands, ends: next.leaves }
}

pub fn Wait.minutes(self) -> Int { minutes_between(@starts, @ends) }
pub fn Wait.is_overnight(self) -> Bool { is_overnight(@starts, @ends) }

pub fn Journey.waits(self) -> List<Wait> {
  claim result.size == @stops()
  claim every i, wait in result {
    wait
      == Wait { airport: @flights[i].to, starts: @flights[i].lands, ends: @flights[i + 1].leaves }
  }

  claim every wait in result {
    wait.ends.utc - wait.starts.utc >= wait.airport.minimum_connection
  }

  List.filled_by(@stops(), i => Wait(@flights[i], @flights[i + 1]))
}

pub fn Journey.has_overnight_wait(self) -> Bool {
  claim result == any i in 1..@flights.size { sleeps_before(@flights, i) }

  @waits().any(wait => wait.is_overnight())
}

// Each flight's number and day, which is enough to find the journey in the timetable again.
pub fn Journey.id(self) -> Text {
  @flights.map(it => "{it.number}.{it.leaves.day()}").join("-")
}
