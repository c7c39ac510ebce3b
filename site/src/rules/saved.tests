import ./airports { Airport }
import ./brute_force { World, id_of }
import ./filters { Filters }
import ./picks { Board, Picks }
import ./samples { day }
import ./trips { Side }

test "every journey is found again from its id" {
  search = Search {
    home: :den,
    destination: :ktm,
    leave_day: day("2027-03-12"),
    home_day: day("2027-03-20"),
  }

  journeys = search.journeys(:outbound) + search.journeys(:inbound)
  expect not journeys.is_empty()
  for journey in journeys { expect find_journey(journey.id()) == journey }
}

test "a pin leads back to its search, even on the timetable's first and last days" {
  (home, destination) = each((Airport.hnl, Airport.hnd), (Airport.hnd, Airport.hnl))
  leave_day = each(first_day, last_day - 3)
  search = Search { home, destination, leave_day, home_day: leave_day + 3 }
  trips = Board(search.choices(), Filters {}, Picks {}).list(each(Side.all))
  expect not trips.is_empty()
  for trip in trips {
    expect find_trip(trip.id()) == trip and Search.of_trip(trip) == search
  }
}

test "an id can't make a trip that the timetable doesn't allow" {
  expect find_trip("121.20882_130.20884")?.price() == 591

  // The return leaves first, and then goes to another city.
  expect find_trip("121.20884_130.20882") is none
  expect find_trip("121.20882_110.20884") is none

  // These leave a day before the timetable begins, and get home a day after it ends.
  expect find_trip("121.{first_day - 1}_130.{first_day + 1}") is none
  expect find_trip("121.{last_day - 1}_130.{last_day + 1}") is none

  // This would leave 11 minutes to change in New York.
  expect find_journey("150.20882-100.20882") is none
  expect find_journey("150.20882-101.20882") is not none
}

test "an id can't make a journey that the search wouldn't offer" {
  expect find_trip("150.20833-100.20836_130.20839") is none

  // Each of these breaks just one limit.
  (id, why) = each(
    ("150.20833-102.20833", "waits 9h 21m by day"),
    ("153.20833-101.20834", "waits 16h 56m overnight"),
    ("180.20833-510.20834-480.20835", "waits two nights"),
    ("151.20833-651.20833-661.20833-823.20833", "stops three times"),
    ("150.20833-140.20833-811.20833", "is in Boston twice"),
    ("1210.20833-1220.20834", "goes to New York by way of Reykjavík"),
  )
  expect (why, find_journey(id)) == (why, none)
}

test "a chain of flights is found from its id just when it keeps the rules for a journey" {
  set_time_limit(120s)
  start = day("2027-03-13")
  world = World(start, start)
  for from in Airport.all {
    for chain in world.chains(from, start) {
      id = id_of(chain)
      expect (id, find_journey(id) is not none) == (id, world.is_sensible(chain))
    }
  }
}

test "nonsense finds nothing" {
  expect find_journey(each("", "-", "121", "121.", "9.20882", "121.9223372036854775807")) is none
}
