import ./airports { Airport }
import ./brute_force { World, id_of }
import ./filters { Filters }
import ./picks { Board, Picks }
import ./samples { day, scheduled, search_for, three_days_in_new_york, trip_id }
import ./trips { Side }

test "every journey is found again from its id" {
  search = search_for(:den, :ktm, "2027-03-12", "2027-03-20")
  journeys = search.journeys(:outbound) + search.journeys(:inbound)
  expect not journeys.is_empty()
  for journey in journeys { expect find_journey(journey.id()) == journey }
}

test "a pin leads back to its search, even on the timetable's first and last days" {
  (home, destination) = each((Airport.hnl, Airport.hnd), (Airport.hnd, Airport.hnl))
  leave_day = each(first_day, last_day - 3)
  search = Search { home, destination, leave_day, home_day: leave_day + 3 }
  trips = Board(search.choices(), Filters {}, Picks {}).list(each(Side.all))
  expect not trips.is_empty()
  for trip in trips {
    expect find_trip(trip.id()) == trip and Search.of_trip(trip) == search
  }
}

// The evening nonstop from Boston to San Francisco, and the morning one back.
fn nonstops(out_on: Str, back_on: Str) -> Text {
  trip_id([scheduled(:bos, "{out_on} 17:50", :sfo)], [scheduled(:sfo, "{back_on} 08:05", :bos)])
}

test "an id can't make a trip that the timetable doesn't allow" {
  expect find_trip(nonstops("2027-03-05", "2027-03-07"))?.price() == 591

  // The return leaves first, and then goes to another city.
  expect find_trip(nonstops("2027-03-07", "2027-03-05")) is none
  to_new_york = trip_id(
    [scheduled(:bos, "2027-03-05 17:50", :sfo)],
    [scheduled(:sfo, "2027-03-07 06:15", :jfk)],
  )
  expect find_trip(to_new_york) is none

  // These leave a day before the timetable begins, and get home a day after it ends.
  expect find_trip(nonstops("2019-12-31", "2020-01-02")) is none
  expect find_trip(nonstops("2099-12-30", "2100-01-01")) is none

  // The first of these would leave 11 minutes to change in New York.
  shuttle = scheduled(:bos, "2027-03-05 05:30", :jfk)
  expect find_journey(id_of([shuttle, scheduled(:jfk, "2027-03-05 07:00", :sfo)])) is none
  expect find_journey(id_of([shuttle, scheduled(:jfk, "2027-03-05 11:25", :sfo)])) is not none
}

test "an id can't make a journey that the search wouldn't offer" {
  expect find_trip(three_days_in_new_york()) is none

  // Each of these breaks just one limit.
  (why, id) = each(
    (
      "waits 9h 21m by day",
      id_of([scheduled(:bos, "2027-01-15 05:30", :jfk), scheduled(:jfk, "2027-01-15 16:10", :sfo)]),
    ),
    (
      "waits 16h 56m overnight",
      id_of([scheduled(:bos, "2027-01-15 17:10", :jfk), scheduled(:jfk, "2027-01-16 11:25", :sfo)]),
    ),
    (
      "waits two nights",
      id_of([
        scheduled(:jfk, "2027-01-15 08:15", :lhr),
        scheduled(:lhr, "2027-01-16 10:00", :del),
        scheduled(:del, "2027-01-17 07:00", :ktm),
      ]),
    ),
    (
      "stops three times",
      id_of([
        scheduled(:bos, "2027-01-15 08:45", :jfk),
        scheduled(:jfk, "2027-01-15 12:50", :ord),
        scheduled(:ord, "2027-01-15 16:15", :den),
        scheduled(:den, "2027-01-15 21:40", :sfo),
      ]),
    ),
    (
      "is in Boston twice",
      id_of([
        scheduled(:bos, "2027-01-15 05:30", :jfk),
        scheduled(:jfk, "2027-01-15 08:10", :bos),
        scheduled(:bos, "2027-01-15 11:45", :den),
      ]),
    ),
    (
      "goes to New York by way of Reykjavík",
      id_of([scheduled(:bos, "2027-01-15 13:15", :kef), scheduled(:kef, "2027-01-16 10:15", :jfk)]),
    ),
  )
  expect (why, find_journey(id)) == (why, none)
}

test "a chain of flights is found from its id just when it keeps the rules for a journey" {
  set_time_limit(120s)
  start = day("2027-03-13")
  world = World(start, start)
  for from in Airport.all {
    for chain in world.chains(from, start) {
      id = id_of(chain)
      expect (id, find_journey(id) is not none) == (id, world.is_sensible(chain))
    }
  }
}

test "nonsense finds nothing" {
  expect find_journey(each("", "-", "121", "121.", "9.20882", "121.9223372036854775807")) is none
}
