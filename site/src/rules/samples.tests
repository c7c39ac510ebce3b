// Helpers with which tests write their data.
import time
import ./airlines { Airline }
import ./airports { Airport }
import ./clock { Time }
import ./journeys { Dollars, Flight, Journey }
import ./offers { Choices }

// Reads a date such as "2027-01-15".
pub fn day(date: Str) -> Int {
  (time.Date.parse(date) else panic("not a date")).day_number()
}

// Reads a local time such as "2027-01-15 08:30".
pub fn at(airport: Airport, text: Str) -> Time {
  hours = text[11..13].to_int() else panic("not an hour")
  minutes = text[14..16].to_int() else panic("not a minute")
  airport.time_on(day(text[..10]), hours * 60 + minutes)
}

// A flight in January 2027, whose local times are written as "15 08:30". The 15th is a Friday.
pub fn flight(
  from: Airport,
  leaves: Str,
  to: Airport,
  lands: Str,
  airline: Airline = :lark,
  fare: Dollars = 100,
) -> Flight {
  (start, end) = (at(from, "2027-01-{leaves}"), at(to, "2027-01-{lands}"))
  Flight(airline, 1, from, to, start, end.utc - start.utc, fare)
}

pub fn journey(flights: [Flight]) -> Journey {
  var joined = Journey(flights[0])
  for next in flights[1..] {
    joined = joined.followed_by(next) else panic("they don't connect")
  }

  joined
}

// A weekend from Boston to San Francisco that's small enough to price by hand.
pub const morning_out = journey([flight(:bos, "15 07:00", :sfo, "15 10:30", :heron, 300)])
pub const evening_out = journey([flight(:bos, "15 18:00", :sfo, "15 21:30", :lark, 280)])

pub const overnight_out = journey([
  flight(:bos, "15 20:00", :den, "15 22:30", :lark, 100),
  flight(:den, "16 06:30", :sfo, "16 08:15", :heron, 90),
])

pub const red_eye_back = journey([flight(:sfo, "16 22:00", :bos, "17 06:30", :kestrel, 200)])
pub const morning_back = journey([flight(:sfo, "17 09:30", :bos, "17 18:00", :heron, 250)])
pub const noon_back = journey([flight(:sfo, "17 12:00", :bos, "17 20:30", :lark, 260)])

pub const weekend = Choices {
  outbound: [morning_out, evening_out, overnight_out],
  inbound: [red_eye_back, morning_back, noon_back],
}
