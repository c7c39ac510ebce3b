import ./airports { Airport }
import ./samples { at, day }

test "a duration allows for time zones and midnight" {
  expect minutes_between(at(:sfo, "2027-01-16 22:40"), at(:bos, "2027-01-17 07:12")) == 332
  expect minutes_between(at(:del, "2027-01-16 07:00"), at(:ktm, "2027-01-16 08:55")) == 100
}

test "across the date line, a flight can land on the day before it left" {
  expect minutes_between(at(:hnd, "2027-01-17 00:30"), at(:hnl, "2027-01-16 12:35")) == 425
}

test "a night is an hour shorter or longer when the clocks change" {
  expect minutes_between(at(:ord, "2027-03-13 22:00"), at(:ord, "2027-03-14 06:00")) == 420
  expect minutes_between(at(:ord, "2027-11-06 22:00"), at(:ord, "2027-11-07 06:00")) == 540
}

fn is_overnight_in_delhi(start: Str, end: Str) -> Bool {
  is_overnight(at(:del, "2027-01-{start}"), at(:del, "2027-01-{end}"))
}

test "a wait is overnight if it reaches into the time from 01:00 to 05:00" {
  expect is_overnight_in_delhi("15 22:00", "16 07:00")
  expect is_overnight_in_delhi("15 23:00", "16 01:01")
  expect is_overnight_in_delhi("16 04:59", "16 07:00")
  expect not is_overnight_in_delhi("15 23:00", "16 00:30")
  expect not is_overnight_in_delhi("15 23:00", "16 01:00")
  expect not is_overnight_in_delhi("16 05:00", "16 23:00")
}

test "on a night when the clocks change, a wait is overnight if they show 01:00 to 05:00 in it" {
  (airport, evening) = each(
    (Airport.ord, "2027-03-13 23:00"),
    (Airport.ord, "2027-11-06 23:00"),
    (Airport.lhr, "2027-03-27 23:00"),
    (Airport.lhr, "2027-10-30 23:00"),
    (Airport.syd, "2027-04-03 23:00"),
    (Airport.syd, "2027-10-02 23:00"),
  )
  first = at(airport, evening).utc
  night = List.filled_by(8 * 60, minute => airport.time_at(first + minute))
  for i, start in night {
    var has_seen_night = false
    for end in night[i..] {
      expect (start, end, is_overnight(start, end)) == (start, end, has_seen_night)
      if 60 <= end.minute_of_day() < 300 { has_seen_night = true }
    }
  }
}

expect weekday(day("2027-01-17")) == 6
