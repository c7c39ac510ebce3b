// README.md's rules for a journey, written out again and tried on every chain of flights. This
// shares the timetable, the clocks and the distances with the search, and none of its rules.
import ./airports { Airport }
import ./journeys { Flight }
import ./timetable

// All the flights of some days, and whether it's night at each airport in each minute of them.
pub type World { flights: List<List<Flight>>, start: Int, is_night: List<List<Bool>> }

// It covers the journeys that leave from the first day to the last.
pub fn World.new(first: Int, last: Int) -> World {
  days = List.filled_by(last - first + 7, i => first - 1 + i)
  (start, end) = ((first - 2) * 1440, (last + 7) * 1440)
  World {
    flights: Airport.all.map(airport => days.flat_map(day => timetable.departures(airport, day))),
    start,
    is_night: Airport.all.map(airport => {
      List.filled_by(end - start, i => 60 <= airport.time_at(start + i).minute_of_day() < 300)
    }),
  }
}

// Every chain of up to three flights that leaves on a day, with no wait of more than a day.
pub fn World.chains(self, from: Airport, day: Int) -> List<List<Flight>> {
  var found = List<List<Flight>>()
  for first in timetable.departures(from, day) {
    found.push([first])
    for second in @within_a_day_of(first) {
      found.push([first, second])
      for third in @within_a_day_of(second) { found.push([first, second, third]) }
    }
  }

  found
}

fn World.within_a_day_of(self, flown: Flight) -> List<Flight> {
  @flights[Int(flown.to)].filter(next => 0 <= next.leaves.utc - flown.lands.utc <= 1440)
}

pub fn World.is_sensible(self, flights: [Flight]) -> Bool {
  var nights = 0
  for i in 1..flights.size {
    (first, next) = (flights[i - 1], flights[i])
    wait = next.leaves.utc - first.lands.utc
    if wait < next.from.minimum_connection or wait > 900 { return false }

    minutes = @is_night[Int(next.from)][first.lands.utc - @start..next.leaves.utc - @start]
    if minutes.has(true) { nights += 1 } else if wait > 360 { return false }
  }

  visited = [flights[0].from] + flights.map(it => it.to)
  direct = visited[0].km_to(visited[flights.size])
  nights <= 1
    and Set.of(visited).size == visited.size
    and flights.sum(it => it.from.km_to(it.to)) <= direct * 1.3 + 2000.0
}

pub fn id_of(flights: [Flight]) -> Text {
  flights.map(it => "{it.number}.{it.leaves.day()}").join("-")
}
