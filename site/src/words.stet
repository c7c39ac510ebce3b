// How the page writes times, dates, prices and journeys.
import time
import ./rules/clock { Time, hour, minutes_per_day, weekday }
import ./rules/filters { Hours }
import ./rules/journeys { Flight, Journey, Wait }
import ./rules/trips { Side, Trip, waking_ends, waking_starts }

const weekdays = ["Monday", "Tuesday", "Wednesday", "Thursday", "Friday", "Saturday", "Sunday"]
const months = ["Jan", "Feb", "Mar", "Apr", "May", "Jun", "Jul", "Aug", "Sep", "Oct", "Nov", "Dec"]

pub fn day_name(day: Int) -> Text { weekdays[weekday(day)] }
pub fn short_day(day: Int) -> Text { weekdays[weekday(day)].first_bytes(3) }

pub fn date(day: Int) -> Text {
  found = time.Date.from_day_number(day)
  "{short_day(day)} {found.day} {months[found.month - 1]}"
}

pub fn time_of_day(minute: Int) -> Text {
  "{(minute / hour).zero_pad(2)}:{(minute % hour).zero_pad(2)}"
}

pub fn local_time(at: Time) -> Text { time_of_day(at.minute_of_day()) }
pub fn day_and_time(at: Time) -> Text { "{short_day(at.day())} {local_time(at)}" }

pub fn hours(range: Hours) -> Text {
  (earliest, latest) = (time_of_day(range.earliest), time_of_day(range.latest))
  match (range.earliest > 0, range.latest < minutes_per_day) {
    (false, false) => "any time"
    (false, true) => "by {latest}"
    (true, false) => "from {earliest}"
    (true, true) => "{earliest} to {latest}"
  }
}

pub const waking_hours_note = "Waking hours are those from {time_of_day(waking_starts)} to {time_of_day(waking_ends)} at the destination."

pub fn duration(minutes: Int) -> Text {
  if minutes < hour { return "{minutes}m" }
  if minutes % hour == 0 {
    "{minutes / hour}h"
  } else {
    "{minutes / hour}h {(minutes % hour).zero_pad(2)}m"
  }
}

pub fn utc_offset(minutes: Int) -> Text {
  if minutes == 0 { return "UTC" }
  (sign, size) = (if minutes < 0 { "−" } else { "+" }, minutes.abs())
  if size % hour == 0 { "UTC{sign}{size / hour}" } else { "UTC{sign}{size / hour}:{size % hour}" }
}

pub fn times(journey: Journey) -> Text {
  "{day_and_time(journey.leaves())} → {day_and_time(journey.lands())}"
}

pub fn dates(trip: Trip, days_later: Int = 0) -> Text {
  (leave_day, home_day) = (trip.outbound.leaves().day(), trip.inbound.lands().day())
  "{date(leave_day + days_later)} to {date(home_day + days_later)}"
}

pub fn route_and_dates(trip: Trip) -> Text {
  "{trip.outbound.from().code()}–{trip.outbound.to().code()}, {dates(trip)}"
}

pub fn dollars(amount: Int) -> Text { "${amount.with_commas()}" }

pub fn gains(saved: Int, minutes: Int) -> Text {
  var halves = List<Text>()
  if saved > 0 { halves.push("save {dollars(saved)}") }
  if minutes > 0 { halves.push("gain {duration(minutes)}") }
  halves.join(" and ")
}

pub fn leg(side: Side) -> Str {
  if side == :outbound { "outbound" } else { "return" }
}

pub fn leg_title(side: Side) -> Str {
  if side == :outbound { "Outbound" } else { "Return" }
}

pub fn airlines(journey: Journey) -> Text {
  var titles = List<Text>()
  for flight in journey.flights {
    if not titles.has(flight.airline.title) { titles.push(flight.airline.title) }
  }

  titles.join(" + ")
}

pub fn stops(journey: Journey) -> Text {
  if journey.stops() == 0 { return "Nonstop" }
  journey.waits().map(wait => "{wait.airport.code()} {duration(wait.minutes())}").join(", ")
}

pub fn flight(flown: Flight) -> Text {
  leaves = "{flown.from.code()} {local_time(flown.leaves)}"
  "{flown.airline.title} {flown.number}: {leaves} → {flown.to.code()} {local_time(flown.lands)}"
}

pub fn wait(stop: Wait) -> Text {
  kind = if stop.is_overnight() { "overnight" } else { "to change" }
  minimum = duration(stop.airport.minimum_connection)
  "{duration(stop.minutes())} {kind} in {stop.airport.city}, where the minimum is {minimum}"
}

expect [0, 45, 60, 65, 2820].map(duration) == ["0m", "45m", "1h", "1h 05m", "47h"]
expect waking_hours_note == "Waking hours are those from 07:00 to 22:00 at the destination."
expect date(20_835) == "Sun 17 Jan"
expect dollars(1250) == "$1,250"
expect [-480, 0, 345].map(utc_offset) == ["UTC−8", "UTC", "UTC+5:45"]
