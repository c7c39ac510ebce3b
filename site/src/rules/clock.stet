// Times are whole minutes and days are whole numbers, both counted from the start of 1970.

pub const hour = 60
pub const minutes_per_day = 24 * hour

// An instant, and how many minutes the clocks where it happens are ahead of UTC.
pub data Time { utc: Int, offset: Int }

// What the local clock and calendar read, as one count of minutes.
pub fn Time.local(self) -> Int { @utc + @offset }

pub fn Time.day(self) -> Int { @local().floor_div(minutes_per_day) }

pub fn Time.minute_of_day(self) -> Int {
  claim 0 <= result < 1440 and @day() * 1440 + result == @utc + @offset

  @local().floor_mod(minutes_per_day)
}

pub fn minutes_between(start: Time, end: Time) -> Int {
  // It's what a traveler would work out from the two dates, the two clocks and the two zones.
  spec midnights = end.day() - start.day()
  spec on_the_clock = end.minute_of_day() - start.minute_of_day()
  claim result == midnights * 1440 + on_the_clock - (end.offset - start.offset)

  end.utc - start.utc
}

// Whether any of the time from start to end falls between 01:00 and 05:00 on the local clock.
pub fn is_overnight(start: Time, end: Time) -> Bool {
  claim every minute in start.local()..end.local() {
    if 60 <= minute.floor_mod(1440) < 300 { result }
  }

  claim if start.day() == end.day() and start.minute_of_day() >= 300 { not result }

  night = if start.minute_of_day() < 5 * hour { start.day() } else { start.day() + 1 }
  one_o_clock = night * minutes_per_day + hour

  // The start is tested too, since the clock can read earlier at the end on the night it goes back.
  start.local() >= one_o_clock or end.local() > one_o_clock
}

// Monday is 0 and Sunday is 6.
pub fn weekday(day: Int) -> Int { (day + 3).floor_mod(7) }
