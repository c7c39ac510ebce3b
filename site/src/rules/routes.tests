import ./journeys { Flight }
import ./samples { day }

fn numbers(journeys: [Journey]) -> List<List<Int>> {
  journeys.map(journey => journey.flights.map(it => it.number)).sorted()
}

// The rules for a journey, written out again for a whole list of flights at once.
fn is_sensible(flights: [Flight]) -> Bool {
  var nights = 0
  for i in 1..flights.size {
    (first, next) = (flights[i - 1], flights[i])
    wait = next.leaves.utc - first.lands.utc
    if wait < next.from.minimum_connection or wait > 900 { return false }

    var is_night = false
    for minute in first.lands.utc..next.leaves.utc {
      if 60 <= next.from.time_at(minute).minute_of_day() < 300 { is_night = true }
    }

    if is_night { nights += 1 } else if wait > 360 { return false }
  }

  visited = [flights[0].from] + flights.map(it => it.to)
  direct = visited[0].km_to(visited[flights.size])
  nights <= 1
    and Set.of(visited).size == visited.size
    and flights.sum(it => it.from.km_to(it.to)) <= direct * 1.3 + 2000.0
}

fn by_brute_force(from: Airport, to: Airport, start: Int) -> List<List<Int>> {
  var later = List<Flight>(), found = List<List<Flight>>()
  for date in start - 1..=start + 3 {
    later.append(Airport.all.flat_map(airport => timetable.departures(airport, date)))
  }

  arriving = later.filter(it => it.to == to)
  for first in timetable.departures(from, start) {
    if first.to == to { found.push([first]) }
    for second in later.filter(it => it.from == first.to) {
      if second.to == to { found.push([first, second]) }
      for third in arriving.filter(it => it.from == second.to) {
        found.push([first, second, third])
      }
    }
  }

  found.filter(it => is_sensible(it)).map(flights => flights.map(it => it.number)).sorted()
}

test "the search finds just what trying every chain of flights finds" {
  (from, to) =
    each((Airport.bos, Airport.sfo), (Airport.syd, Airport.lis), (Airport.hnd, Airport.den))
  start = day(each("2027-01-15", "2027-03-13", "2027-11-06"))
  expect numbers(leaving_on(from, to, start)) == by_brute_force(from, to, start)
}

test "every airport can be reached from every other, within the days that landing_on looks at" {
  from = each(Airport.all)
  start = day("2027-01-11") + Int(from)
  for to in Airport.all.filter(it => it != from) {
    found = leaving_on(from, to, start)
    expect not found.is_empty()
    for journey in found {
      expect (journey.from(), journey.to(), journey.leaves().day()) == (from, to, start)
      expect start - 1 <= journey.lands().day() <= start + 3
    }
  }
}

test "the journeys that land on Sunday include Saturday's red-eye, but not Sunday's" {
  sunday = day("2027-01-17")
  nonstops = landing_on(:sfo, :bos, sunday).filter(it => it.stops() == 0)
  expect nonstops.map(it => (it.flights[0].number, it.leaves().day()))
    == [(131, sunday - 1), (130, sunday)]
}

test "one that leaves Tokyo early on Monday lands in Honolulu on Sunday" {
  sunday = day("2027-01-17")
  expect landing_on(:hnd, :hnl, sunday).any(it => it.leaves().day() == sunday + 1)
}
