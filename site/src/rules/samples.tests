// Helpers with which tests write their data.
import time
import ./airports { Airport }
import ./clock { Time }

// Reads a date such as "2027-01-15".
pub fn day(date: Str) -> Int {
  (time.Date.parse(date) else panic("not a date")).day_number()
}

// Reads a local time such as "2027-01-15 08:30".
pub fn at(airport: Airport, text: Str) -> Time {
  hours = text[11..13].to_int() else panic("not an hour")
  minutes = text[14..16].to_int() else panic("not a minute")
  airport.time_on(day(text[..10]), hours * 60 + minutes)
}
