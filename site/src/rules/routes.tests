import ./brute_force { World, id_of }
import ./journeys { Flight }
import ./samples { day }

// An ordinary Friday, and a day at each of the year's six clock changes.
const dates: List<Text> = [
  "2027-01-15", "2027-03-13", "2027-03-28", "2027-04-04", "2027-10-03", "2027-10-31", "2027-11-06",
]

fn ids(journeys: [Journey]) -> List<Text> { journeys.map(it => id_of(it.flights)).sorted() }

fn ids_ending_at(to: Airport, chains: [List<Flight>]) -> List<Text> {
  chains.filter(it => it[it.size - 1].to == to).map(it => id_of(it)).sorted()
}

test "the outbound list has just what trying every chain of flights finds, on every route" {
  set_time_limit(120s)
  start = day(each(dates))
  world = World(start, start)
  for from in Airport.all {
    chains = world.chains(from, start).filter(it => world.is_sensible(it))
    for to in Airport.all.filter(it => it != from) {
      expect ids(leaving_on(from, to, start)) == ids_ending_at(to, chains)
    }
  }
}

test "so does the return list" {
  set_time_limit(120s)
  end = day(each(dates)) + 1

  // Three of the longest flights, the longest waits and the widest change of zone take under 4
  // days.
  world = World(end - 5, end + 2)
  for from in Airport.all {
    var chains = List<List<Flight>>()
    for start in end - 5..=end + 2 {
      landing = world.chains(from, start).filter(it => it[it.size - 1].lands.day() == end)
      chains.append(landing.filter(it => world.is_sensible(it)))
    }

    for to in Airport.all.filter(it => it != from) {
      expect ids(landing_on(from, to, end)) == ids_ending_at(to, chains)
    }
  }
}

// The timetable repeats each week, and the clocks change on Sundays, in the same order each year.
// So any day has the journeys of one that's in the days before a change, or in the week after it.
test "the return list looks far enough back and ahead, on every kind of day" {
  set_time_limit(180s)
  change =
    day(each("2027-03-14", "2027-03-28", "2027-04-04", "2027-10-03", "2027-10-31", "2027-11-07"))
  from = each(Airport.all)
  for start in change - 4..=change + 8 {
    for to in Airport.all.filter(it => it != from) {
      // Most journeys land within two days, and the test above compares thousands of those.
      for journey in leaving_on(from, to, start) {
        end = journey.lands().day()
        if not (start <= end <= start + 2) { expect landing_on(from, to, end).has(journey) }
      }
    }
  }
}

test "every airport can be reached from every other, within the days that landing_on looks at" {
  from = each(Airport.all)
  start = day("2027-01-11") + Int(from)
  for to in Airport.all.filter(it => it != from) {
    found = leaving_on(from, to, start)
    expect not found.is_empty()
    for journey in found {
      expect (journey.from(), journey.to(), journey.leaves().day()) == (from, to, start)
      expect start - 1 <= journey.lands().day() <= start + 3
    }
  }
}

test "the journeys that land on Sunday include Saturday's red-eye, but not Sunday's" {
  sunday = day("2027-01-17")
  nonstops = landing_on(:sfo, :bos, sunday).filter(it => it.stops() == 0)
  expect nonstops.map(it => (it.flights[0].number, it.leaves().day()))
    == [(131, sunday - 1), (130, sunday)]
}

test "one that leaves Tokyo early on Monday lands in Honolulu on Sunday" {
  sunday = day("2027-01-17")
  expect landing_on(:hnd, :hnl, sunday).any(it => it.leaves().day() == sunday + 1)
}
