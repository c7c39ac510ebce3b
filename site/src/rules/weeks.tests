// The figures here were worked out from timetable.txt and the tz database by a separate script.
import ./airports { Airport }
import ./brute_force { World }
import ./filters { Filters }
import ./picks { Board, Picks }
import ./samples { day }
import ./saved { find_trip }
import ./search { first_day, last_day }

fn trip(id: Str) -> Trip { find_trip(id) else panic("no such trip") }

// Lark 810 and 821 from Boston to San Francisco, and 830 and 801 back two days later.
fn on_lark(out: Int) -> Trip { trip("810.{out}-821.{out}_830.{out + 2}-801.{out + 2}") }

test "a week has the same flights, at its own fares less the discount" {
  hers = on_lark(day("2027-01-15"))
  expect Week.earlier.move(hers) == on_lark(day("2027-01-08"))
  expect Week.later.move(hers) == on_lark(day("2027-01-22"))
  expect Week.earlier.move(hers)?.price() == 448 and Week.later.move(hers)?.price() == 452
}

test "a week can reach the timetable's first and last days, and no further" {
  expect Week.earlier.move(on_lark(first_day + 7)) == on_lark(first_day)
  expect Week.earlier.move(on_lark(first_day + 6)) is none
  expect Week.later.move(on_lark(last_day - 9)) == on_lark(last_day - 2)
  expect Week.later.move(on_lark(last_day - 8)) is none
}

test "there's no week in which a clock change spoils a wait" {
  (id, why) = each(
    ("120.20882_113.20883-140.20884", "21m to change in New York on 14 March"),
    ("120.20882_633.20883-600.20884", "lands in Chicago after the next flight has left"),
    ("1220.20887_1230.20887", "17m to turn round in New York"),
  )
  expect (why, Week.later.move(trip(id))) == (why, none)
}

test "the day home follows a landing that a clock change takes across midnight" {
  // Ibis 311 lands in Dubai at 00:36 until London's clocks go forward, and then at 23:36.
  hers = trip("301.20896_311.20898")
  moved = Week.later.move(hers) else panic("it isn't available")
  expect Search.of_trip(hers).home_day == day("2027-03-22")
  expect Search.of_trip(moved).home_day == day("2027-03-28")
  expect Week.earlier.move(moved) == hers
}

test "round each clock change, a week is offered just when it keeps the rules, and leads back" {
  set_time_limit(120s)
  (date, home, destination) = each(
    ("2027-03-14", Airport.sfo, Airport.bos),
    ("2027-03-28", Airport.dxb, Airport.jfk),
    ("2027-04-04", Airport.syd, Airport.den),
    ("2027-10-03", Airport.den, Airport.syd),
    ("2027-10-31", Airport.hnl, Airport.lhr),
    ("2027-11-07", Airport.hnd, Airport.bos),
  )
  change = day(date)
  world = World(change - 2, change + 4)
  var offered = 0, refused = 0
  for (week, days) in [(Week.earlier, -7), (Week.later, 7)] {
    for hers in listed_trips(home, destination, change - 1 - days) {
      (out, back) = (shifted(hers.outbound, days), shifted(hers.inbound, days))
      stay = back[0].leaves.utc - out[out.size - 1].lands.utc
      is_possible = world.is_sensible(out)
        and world.is_sensible(back)
        and stay >= back[0].from.minimum_connection
      answer = week.move(hers)
      expect (hers.id(), answer is not none) == (hers.id(), is_possible)
      if answer is some(moved) {
        expect moved.outbound.flights == out and moved.inbound.flights == back
        expect (if week == :later { Week.earlier } else { Week.later }).move(moved) == hers
        offered += 1
      } else {
        refused += 1
      }
    }
  }

  expect offered > 0 and refused > 0
}

// Every row of both lists.
fn listed_trips(home: Airport, destination: Airport, leave_day: Int) -> List<Trip> {
  search = Search { home, destination, leave_day, home_day: leave_day + 4 }
  board = Board(search.choices(), Filters {}, Picks {})
  board.list(:outbound) + board.list(:inbound)
}

// Looks each flight up on its airport's departure board, some days away.
fn shifted(journey: Journey, days: Int) -> List<Flight> {
  journey.flights.flat_map(flown => {
    timetable.departures(flown.from, flown.leaves.day() + days)
      .filter(it => it.number == flown.number)
  })
}
