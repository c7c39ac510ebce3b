// What the traveler will accept.
import ./clock { Time, hour, minutes_per_day }
import ./journeys { Journey }
import ./trips { Side, Trip }
import ./airlines { Airline }

// A range of local times on any day, including both of its ends.
pub data Hours { earliest: Int = 0, latest: Int = minutes_per_day } where earliest <= latest

const any_time = Hours {}

pub fn Hours.has(self, time: Time) -> Bool { @earliest <= time.minute_of_day() <= @latest }

pub data LegHours { leaves: Hours = Hours {}, lands: Hours = Hours {} }

// The defaults let everything through.
pub data Filters {
  outbound: LegHours = LegHours {},
  inbound: LegHours = LegHours {},
  max_stops: Int? = none,
  avoids_overnight: Bool = false,
  needs_one_airline: Bool = false,
  min_hours_there: Int = 0,
  budget: Int? = none,
}

pub fn Filters.hours(self, side: Side) -> LegHours {
  if side == :outbound { @outbound } else { @inbound }
}

pub fn Filters.with_hours(self, side: Side, hours: LegHours) -> Filters {
  match side {
    :outbound => Filters { ..self, outbound: hours }
    :inbound => Filters { ..self, inbound: hours }
  }
}

// A leg's two ranges count once.
pub fn Filters.count_in_use(self) -> Int {
  // The button never says that there are none while one is set.
  claim (result == 0) == (self == Filters {})

  are_set = [
    @outbound != LegHours {},
    @inbound != LegHours {},
    @max_stops is not none,
    @avoids_overnight,
    @needs_one_airline,
    @min_hours_there != 0,
    @budget is not none,
  ]
  are_set.count(is_set => is_set)
}

// Whether a journey passes the filters that don't depend on its partner.
pub fn Filters.allow_leg(self, side: Side, journey: Journey) -> Bool {
  hours = @hours(side)
  if not hours.leaves.has(journey.leaves()) or not hours.lands.has(journey.lands()) { return false }
  if @max_stops is some(most) and journey.stops() > most { return false }
  not (@avoids_overnight and journey.has_overnight_wait())
}

pub fn Filters.allow(self, trip: Trip) -> Bool {
  // However the filters are set, nobody is offered a return that leaves before they can catch it.
  spec stay = trip.inbound.leaves().utc - trip.outbound.lands().utc
  claim if result { stay >= trip.outbound.to().minimum_connection }

  // A trip passes if it meets every filter, and only then.
  spec is_affordable = if @budget is some(budget) { trip.price() <= budget } else { true }
  spec has_one_airline = any airline: Airline {
    trip.outbound.is_all_on(airline) and trip.inbound.is_all_on(airline)
  }

  claim result
    == (trip.can_be_flown()
      and stay >= @min_hours_there * 60
      and is_affordable
      and (has_one_airline or not @needs_one_airline)
      and @suits(trip.outbound, @outbound)
      and @suits(trip.inbound, @inbound))

  if not trip.can_be_flown() or trip.minutes_there() < @min_hours_there * hour { return false }
  if @needs_one_airline and trip.sole_airline() is none { return false }
  if @budget is some(most) and trip.price() > most { return false }
  @allow_leg(:outbound, trip.outbound) and @allow_leg(:inbound, trip.inbound)
}

spec fn Filters.suits(self, journey: Journey, hours: LegHours) -> Bool {
  has_few_stops = if @max_stops is some(most) { journey.flights.size <= most + 1 } else { true }
  hours.leaves.earliest <= journey.leaves().minute_of_day() <= hours.leaves.latest
    and hours.lands.earliest <= journey.lands().minute_of_day() <= hours.lands.latest
    and has_few_stops
    and not (@avoids_overnight and journey.has_overnight_wait())
}

// Dinner has no filter of its own. The switch is on whenever the return's range for landing ends by
// then, so the switch and that slider can't disagree.
pub const dinner_time = 18 * hour
pub const by_dinner = Hours { latest: dinner_time }

pub fn Filters.is_home_by_dinner(self) -> Bool { @inbound.lands.latest <= dinner_time }

pub fn Filters.with_home_by_dinner(self, is_wanted: Bool) -> Filters {
  claim result.is_home_by_dinner() == is_wanted

  // With the switch on, no trip gets her home after 18:00.
  claim every trip: Trip {
    if is_wanted and result.allow(trip) { trip.inbound.lands().minute_of_day() <= 1080 }
  }

  // Nor does the switch cost her a trip, unless that would miss dinner.
  claim every trip: Trip {
    misses_dinner = is_wanted and trip.inbound.lands().minute_of_day() > 1080
    if @allow(trip) and not misses_dinner { result.allow(trip) }
  }

  // It changes no other filter.
  claim result == Filters { ..self, inbound: LegHours { ..@inbound, lands: result.inbound.lands } }

  latest = if is_wanted { dinner_time } else { minutes_per_day }
  earliest = if @inbound.lands.earliest < latest { @inbound.lands.earliest } else { 0 }
  @with_hours(:inbound, LegHours { ..@inbound, lands: Hours { earliest, latest } })
}

pub fn Filters.lifted_for(self, trip: Trip) -> Filters {
  // Only a trip that misses dinner turns the switch off, and none turns it on.
  spec keeps_dinner = @is_home_by_dinner() and trip.inbound.lands().minute_of_day() <= 1080
  claim result.is_home_by_dinner() == keeps_dinner

  // The trip gets through. A filter that it breaks is lifted, as far as dinner if that's kept, and
  // every other stays as she set it.
  claim if trip.can_be_flown() { result.allow(trip) }
  spec dinner_alone = Filters { inbound: LegHours { lands: Hours { latest: 1080 } } }
  claim every which: Filter {
    stops_at_dinner = keeps_dinner and which == :lands(:inbound)
    lifted = if stops_at_dinner { dinner_alone } else { Filters {} }
    if trip.can_be_flown() {
      result.only(which) == if @only(which).allow(trip) { @only(which) } else { lifted }
    }
  }

  is_in_time_for_dinner = by_dinner.has(trip.inbound.lands())
  widest_landing = if @is_home_by_dinner() and is_in_time_for_dinner { by_dinner } else { any_time }

  var kept = self
  kept.outbound.leaves.widen_for(trip.outbound.leaves(), any_time)
  kept.outbound.lands.widen_for(trip.outbound.lands(), any_time)
  kept.inbound.leaves.widen_for(trip.inbound.leaves(), any_time)
  kept.inbound.lands.widen_for(trip.inbound.lands(), widest_landing)

  stops = max(trip.outbound.stops(), trip.inbound.stops())
  if @max_stops is some(most) and stops > most { kept.max_stops = none }
  if trip.outbound.has_overnight_wait() or trip.inbound.has_overnight_wait() {
    kept.avoids_overnight = false
  }

  if trip.sole_airline() is none { kept.needs_one_airline = false }
  if trip.minutes_there() < @min_hours_there * hour { kept.min_hours_there = 0 }
  if @budget is some(most) and trip.price() > most { kept.budget = none }
  kept
}

fn Hours.widen_for(edit self, time: Time, widest: Hours) {
  if not @has(time) { self = widest }
}

type Filter = leaves(Side) | lands(Side) | stops | overnight | airline | stay | budget

spec fn Filters.only(self, which: Filter) -> Filters {
  match which {
    :leaves(side) => Filters {}.with_hours(side, LegHours { leaves: @hours(side).leaves })
    :lands(side) => Filters {}.with_hours(side, LegHours { lands: @hours(side).lands })
    :stops => Filters { max_stops: @max_stops }
    :overnight => Filters { avoids_overnight: @avoids_overnight }
    :airline => Filters { needs_one_airline: @needs_one_airline }
    :stay => Filters { min_hours_there: @min_hours_there }
    :budget => Filters { budget: @budget }
  }
}
