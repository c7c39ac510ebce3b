// The scale of a timeline. It runs in real time, so a bar's length is how long the flight takes.
import ./airports { Airport }
import ./clock { Time, hour, minutes_per_day }
import ./journeys { Journey }
import ./trips { Trip, waking_ends, waking_starts }

pub data Axis { start: Int, end: Int } where start < end

// A stretch of an axis, in percentages of its length.
pub data Span { left: F64, width: F64 }

// The axis that fits these journeys with half an hour to spare, or none if there aren't any.
pub fn Axis.around(journeys: [Journey]) -> Axis? {
  start = try journeys.map(it => it.leaves().utc).min()
  end = try journeys.map(it => it.lands().utc).max()
  Axis { start: start - 30, end: end + 30 }
}

pub fn Axis.of_trip(trip: Trip) -> Axis {
  Axis { start: trip.outbound.leaves().utc, end: trip.inbound.lands().utc }
}

// Trips share one axis so that they line up, unless they're too far apart to be seen on it.
pub fn Axis.to_compare(trip: Trip, all: [Trip]) -> Axis {
  own = Axis.of_trip(trip)
  shared = Axis.around(all.map(it => it.outbound) + all.map(it => it.inbound)) else return own
  if shared.end - shared.start <= 14 * minutes_per_day { shared } else { own }
}

// Beyond a month, a night would be too thin to see.
pub fn Axis.shows_days(self) -> Bool { @end - @start <= 31 * minutes_per_day }

pub fn Axis.percent(self, time: Time) -> F64 {
  F64(time.utc.clamp(@start, @end) - @start) * 100.0 / F64(@end - @start)
}

pub fn Axis.span(self, from: Time, to: Time) -> Span {
  Span { left: @percent(from), width: @percent(to) - @percent(from) }
}

// Round local times to label, few enough that the labels don't touch.
pub fn Axis.ticks(self, airport: Airport) -> List<Time> {
  step = [1, 2, 3, 6, 12].map(it => it * hour).first_where(it => it * 7 >= @end - @start)
    else minutes_per_day

  var ticks = List<Time>()
  for day in airport.time_at(@start).day()..=airport.time_at(@end).day() {
    for i in 0..minutes_per_day / step {
      tick = airport.time_on(day, i * step)
      is_skipped = tick.minute_of_day() != i * step
      if @start <= tick.utc < @end and not is_skipped { ticks.push(tick) }
    }
  }

  ticks
}

// The hours at an airport that aren't waking ones.
pub fn Axis.nights(self, airport: Airport) -> List<Span> {
  var nights = List<Span>()
  for day in airport.time_at(@start).day() - 1..=airport.time_at(@end).day() {
    night = @span(airport.time_on(day, waking_ends), airport.time_on(day + 1, waking_starts))
    if night.width > 0.0 { nights.push(night) }
  }

  nights
}
