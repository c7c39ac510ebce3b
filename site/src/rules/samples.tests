// Helpers with which tests write their data.
import time
import ./airlines { Airline }
import ./airports { Airport }
import ./brute_force { id_of }
import ./clock { Time }
import ./filters { Filters, Hours, LegHours }
import ./journeys { Dollars, Flight, Journey }
import ./offers { Choices }
import ./search { Search }
import ./steps { Step }
import ./timetable
import ./weighing { Weighing }
import ../words

// Reads a date such as "2027-01-15".
pub fn day(date: Str) -> Int {
  (time.Date.parse(date) else panic("not a date")).day_number()
}

// Reads a time of day such as "08:30".
fn minute(text: Str) -> Int {
  (text[..2].to_int() else panic("not an hour")) * 60
    + (text[3..].to_int() else panic("not a minute"))
}

// Reads a local time such as "2027-01-15 08:30".
pub fn at(airport: Airport, text: Str) -> Time {
  airport.time_on(day(text[..10]), minute(text[11..]))
}

pub fn hours(from: Str = "00:00", to: Str = "24:00") -> Hours {
  Hours { earliest: minute(from), latest: minute(to) }
}

pub fn search_for(home: Airport, destination: Airport, leave_on: Str, home_on: Str) -> Search {
  Search { home, destination, leave_day: day(leave_on), home_day: day(home_on) }
}

// Two weekends in the real timetable, from Friday to Sunday.
pub const january = search_for(:bos, :sfo, "2027-01-15", "2027-01-17")
pub const march = search_for(:bos, :sfo, "2027-03-05", "2027-03-07")

// The filters that the page opens with, and the same with the dinner switch on.
pub const a_day_there = Filters { min_hours_there: 24 }

pub const a_day_there_and_dinner = with_return(lands: hours(to: "18:00"))

// The filters that the page opens with, and these hours for the return.
pub fn with_return(leaves: Hours = Hours {}, lands: Hours = Hours {}) -> Filters {
  Filters { ..a_day_there, inbound: LegHours { leaves, lands } }
}

pub const both_days = Weighing { could_leave_earlier: true, could_be_home_later: true }

// The journey whose row in one of a search's lists has times such as "Fri 17:50 → Fri 21:31".
pub fn listed(search: Search, times: Str) -> Journey {
  all = search.journeys(:outbound) + search.journeys(:inbound)
  [found] =
    all.filter(it => words.times(it) == times) else panic("not just one row has those times")
  found
}

// The real timetable's flight that leaves at a local time such as "2027-01-15 06:25".
pub fn scheduled(from: Airport, leaves: Str, to: Airport) -> Flight {
  start = at(from, leaves)
  [found] = timetable.departures(from, start.day()).filter(it => it.leaves == start and it.to == to)
    else panic("not just one flight leaves then")
  found
}

// How a pin names these flights, whether or not they make a trip.
pub fn trip_id(out: [Flight], back: [Flight]) -> Text { "{id_of(out)}_{id_of(back)}" }

// The id of a trip whose outbound waits far too long.
pub fn three_days_in_new_york() -> Text {
  trip_id(
    [scheduled(:bos, "2027-01-15 05:30", :jfk), scheduled(:jfk, "2027-01-18 07:00", :sfo)],
    [scheduled(:sfo, "2027-01-21 08:05", :bos)],
  )
}

// Each step's price and time there, such as "$385 26h 34m".
pub fn figures(steps: [Step]) -> List<Text> {
  steps.map(step => "${step.price} {words.duration(step.minutes)}")
}

// A flight in January 2027, whose local times are written as "15 08:30". The 15th is a Friday.
pub fn flight(
  from: Airport,
  leaves: Str,
  to: Airport,
  lands: Str,
  airline: Airline = :lark,
  fare: Dollars = 100,
) -> Flight {
  (start, end) = (at(from, "2027-01-{leaves}"), at(to, "2027-01-{lands}"))
  Flight(airline, 1, from, to, start, end.utc - start.utc, fare)
}

pub fn journey(flights: [Flight]) -> Journey {
  var joined = Journey(flights[0])
  for next in flights[1..] {
    joined = joined.followed_by(next) else panic("they don't connect")
  }

  joined
}

// A weekend from Boston to San Francisco that's small enough to price by hand.
pub const morning_out = journey([flight(:bos, "15 07:00", :sfo, "15 10:30", :heron, 300)])
pub const evening_out = journey([flight(:bos, "15 18:00", :sfo, "15 21:30", :lark, 280)])

pub const overnight_out = journey([
  flight(:bos, "15 20:00", :den, "15 22:30", :lark, 100),
  flight(:den, "16 06:30", :sfo, "16 08:15", :heron, 90),
])

pub const red_eye_back = journey([flight(:sfo, "16 22:00", :bos, "17 06:30", :kestrel, 200)])
pub const morning_back = journey([flight(:sfo, "17 09:30", :bos, "17 18:00", :heron, 250)])
pub const noon_back = journey([flight(:sfo, "17 12:00", :bos, "17 20:30", :lark, 260)])

pub const weekend = Choices {
  outbound: [morning_out, evening_out, overnight_out],
  inbound: [red_eye_back, morning_back, noon_back],
}
