// Times are whole minutes and days are whole numbers, both counted from the start of 1970.

pub const hour = 60
pub const minutes_per_day = 24 * hour

// An instant, and how many minutes the clocks where it happens are ahead of UTC.
pub data Time { utc: Int, offset: Int }

// What the local clock and calendar read, as one count of minutes.
pub fn Time.local(self) -> Int { @utc + @offset }

pub fn Time.day(self) -> Int { @local().floor_div(minutes_per_day) }

pub spec fn Time.is_on(self, day: Int) -> Bool { day * 1440 <= @utc + @offset < (day + 1) * 1440 }

pub fn Time.minute_of_day(self) -> Int {
  claim 0 <= result < 1440 and @day() * 1440 + result == @utc + @offset

  @local().floor_mod(minutes_per_day)
}

pub fn minutes_between(start: Time, end: Time) -> Int {
  // It's what a traveler would work out from the two dates, the two clocks and the two zones.
  spec midnights = end.day() - start.day()
  spec on_the_clock = end.minute_of_day() - start.minute_of_day()
  claim result == midnights * 1440 + on_the_clock - (end.offset - start.offset)

  end.utc - start.utc
}

// Whether any of the time from start to end falls between 01:00 and 05:00 on the local clock.
pub fn is_overnight(start: Time, end: Time) -> Bool {
  claim result == reaches_the_night(start, end)

  night = if start.minute_of_day() < 5 * hour { start.day() } else { start.day() + 1 }
  first_night_minute = max(start.local(), night * minutes_per_day + hour)
  prove is_at_night(first_night_minute)
  first_night_minute < start.local() + minutes_between(start, end)
}

// This reads every minute on the start's clock. No airport changes its clocks before 01:00 or after
// 05:00, so by the time they change, the answer is settled.
pub spec fn reaches_the_night(start: Time, end: Time) -> Bool {
  any minute in start.utc + start.offset..end.utc + start.offset { is_at_night(minute) }
}

spec fn is_at_night(minute: Int) -> Bool { 60 <= minute.floor_mod(1440) < 300 }

// Monday is 0 and Sunday is 6.
pub fn weekday(day: Int) -> Int { (day + 3).floor_mod(7) }
