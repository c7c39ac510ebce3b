// The figures here were worked out from timetable.txt and the tz database by a separate script.
import time
import ./airports { Airport }
import ./brute_force { World }
import ./filters { Filters }
import ./picks { Board, Picks }
import ./samples { day, scheduled, trip_id }
import ./saved { find_trip }
import ./search { first_day, last_day }

fn trip(out: [Flight], back: [Flight]) -> Trip {
  find_trip(trip_id(out, back)) else panic("no such trip")
}

// Lark from Boston to San Francisco by way of Denver, and back two days later.
fn on_lark(leave_day: Int) -> Trip {
  (out, back) = (time.Date.from_day_number(leave_day), time.Date.from_day_number(leave_day + 2))
  trip(
    [scheduled(:bos, "{out} 06:25", :den), scheduled(:den, "{out} 09:40", :sfo)],
    [scheduled(:sfo, "{back} 05:45", :den), scheduled(:den, "{back} 10:20", :bos)],
  )
}

test "a week has the same flights, at its own fares less the discount" {
  hers = on_lark(day("2027-01-15"))
  expect Week.earlier.move(hers) == on_lark(day("2027-01-08"))
  expect Week.later.move(hers) == on_lark(day("2027-01-22"))
  expect Week.earlier.move(hers)?.price() == 448 and Week.later.move(hers)?.price() == 452
}

test "a week can reach the timetable's first and last days, and no further" {
  expect Week.earlier.move(on_lark(first_day + 7)) == on_lark(first_day)
  expect Week.earlier.move(on_lark(first_day + 6)) is none
  expect Week.later.move(on_lark(last_day - 9)) == on_lark(last_day - 2)
  expect Week.later.move(on_lark(last_day - 8)) is none
}

test "there's no week in which a clock change spoils a wait" {
  (why, hers) = each(
    (
      "21m to change in New York on 14 March",
      trip(
        [scheduled(:bos, "2027-03-05 07:35", :sfo)],
        [scheduled(:sfo, "2027-03-06 22:15", :jfk), scheduled(:jfk, "2027-03-07 08:10", :bos)],
      ),
    ),
    (
      "lands in Chicago after the next flight has left",
      trip(
        [scheduled(:bos, "2027-03-05 07:35", :sfo)],
        [scheduled(:sfo, "2027-03-06 23:00", :ord), scheduled(:ord, "2027-03-07 06:10", :bos)],
      ),
    ),
    (
      "17m to turn round in New York",
      trip(
        [scheduled(:kef, "2027-03-10 10:15", :jfk)],
        [scheduled(:jfk, "2027-03-10 12:40", :kef)],
      ),
    ),
  )
  expect (why, Week.later.move(hers)) == (why, none)
}

test "the day home follows a landing that a clock change takes across midnight" {
  // Ibis 311 lands in Dubai at 00:36 until London's clocks go forward, and then at 23:36.
  hers =
    trip([scheduled(:dxb, "2027-03-19 07:45", :lhr)], [scheduled(:lhr, "2027-03-21 13:40", :dxb)])
  moved = Week.later.move(hers) else panic("it isn't available")
  expect Search.of_trip(hers).home_day == day("2027-03-22")
  expect Search.of_trip(moved).home_day == day("2027-03-28")
  expect Week.earlier.move(moved) == hers
}

test "round each clock change, a week is offered just when it keeps the rules, and leads back" {
  set_time_limit(120s)
  (date, home, destination) = each(
    ("2027-03-14", Airport.sfo, Airport.bos),
    ("2027-03-28", Airport.dxb, Airport.jfk),
    ("2027-04-04", Airport.syd, Airport.den),
    ("2027-10-03", Airport.den, Airport.syd),
    ("2027-10-31", Airport.hnl, Airport.lhr),
    ("2027-11-07", Airport.hnd, Airport.bos),
  )
  change = day(date)
  world = World(change - 2, change + 4)
  var offered = 0, refused = 0
  for (week, days) in [(Week.earlier, -7), (Week.later, 7)] {
    for hers in listed_trips(home, destination, change - 1 - days) {
      (out, back) = (shifted(hers.outbound, days), shifted(hers.inbound, days))
      stay = back[0].leaves.utc - out[out.size - 1].lands.utc
      is_possible = world.is_sensible(out)
        and world.is_sensible(back)
        and stay >= back[0].from.minimum_connection
      answer = week.move(hers)
      expect (hers.id(), answer is not none) == (hers.id(), is_possible)
      if answer is some(moved) {
        expect moved.outbound.flights == out and moved.inbound.flights == back
        expect (if week == :later { Week.earlier } else { Week.later }).move(moved) == hers
        offered += 1
      } else {
        refused += 1
      }
    }
  }

  expect offered > 0 and refused > 0
}

// Every row of both lists.
fn listed_trips(home: Airport, destination: Airport, leave_day: Int) -> List<Trip> {
  search = Search { home, destination, leave_day, home_day: leave_day + 4 }
  board = Board(search.choices(), Filters {}, Picks {})
  board.list(:outbound) + board.list(:inbound)
}

// Looks each flight up on its airport's departure board, some days away.
fn shifted(journey: Journey, days: Int) -> List<Flight> {
  journey.flights.flat_map(flown => {
    timetable.departures(flown.from, flown.leaves.day() + days)
      .filter(it => it.number == flown.number)
  })
}
