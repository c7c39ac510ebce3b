// Which pairs are weighed for the steps.
import ./filters { Filters }
import ./journeys { Journey }
import ./offers { Choices }
import ./picks { Board, Picks, a_trip_on_offer_stays_whole }
import ./search { Search, first_day, last_day }
import ./steps { Counting, Step, account_for, climb, unbeaten }
import ./trips { Side, Trip }

pub data Weighing {
  counting: Counting = :all_hours,
  could_leave_earlier: Bool = false,
  could_be_home_later: Bool = false,
}

// Only pairs that have the picks in `kept` are weighed.
pub fn Weighing.steps(self, search: Search, filters: Filters, kept: Picks) -> List<Step> {
  // Every step is a real pair, on days that she allowed, that passes her filters and has the pick
  // that she kept.
  claim every step in result {
    @weighs(step.trip, search, filters, kept) and step == Step(step.trip, @counting)
  }

  // No such pair beats a step, and each is equaled or beaten by one.
  claim every trip: Trip {
    if @weighs(trip, search, filters, kept) { account_for(result, Step(trip, @counting)) }
  }

  claim climb(result)
  claim every step in result {
    if search.problem() is none { is_found_on_its_dates(step.trip, search) }
  }

  choices = Choices {
    outbound: @journeys(:outbound, search, kept),
    inbound: @journeys(:inbound, search, kept),
  }

  prove every trip: Trip {
    if @weighs(trip, search, filters, kept) {
      choices.outbound.has(trip.outbound) and choices.inbound.has(trip.inbound)
    }
  }

  unbeaten(choices, filters, @counting)
}

spec fn Weighing.weighs(self, trip: Trip, search: Search, filters: Filters, kept: Picks) -> Bool {
  @admits(trip.outbound, :outbound, search, kept)
    and @admits(trip.inbound, :inbound, search, kept)
    and filters.allow(trip)
}

// She allowed the journey's day, a search of that day finds it, and she has kept no other.
spec fn Weighing.admits(self, journey: Journey, side: Side, search: Search, kept: Picks) -> Bool {
  day = if side == :outbound { journey.leaves().day() } else { journey.lands().day() }
  is_extra_day = match side {
    :outbound => @could_leave_earlier and day == search.leave_day - 1 and day >= first_day
    :inbound => @could_be_home_later and day == search.home_day + 1 and day <= last_day
  }

  (day == search.day(side) or is_extra_day)
    and search.with_day(side, day).journeys(side).has(journey)
    and (kept.on(side) is none or kept.on(side) == journey)
}

// They're in the order of their days, so the boxes don't change which of two equal pairs is first.
fn Weighing.journeys(self, side: Side, search: Search, kept: Picks) -> List<Journey> {
  claim every journey: Journey { result.has(journey) == @admits(journey, side, search, kept) }

  var found = search.journeys(side)
  if side == :outbound and @could_leave_earlier and search.leave_day > first_day {
    found = search.with_day(side, search.leave_day - 1).journeys(side) + found
  }

  if side == :inbound and @could_be_home_later and search.home_day < last_day {
    found += search.with_day(side, search.home_day + 1).journeys(side)
  }

  found.filter(journey => kept.on(side) is none or kept.on(side) == journey)
}

// A search of the trip's own dates makes sense, is for the same cities, and finds both journeys.
spec fn is_found_on_its_dates(trip: Trip, search: Search) -> Bool {
  moved = Search.of_trip(trip)
  moved.home == search.home
    and moved.destination == search.destination
    and moved.problem() is none
    and moved.journeys(:outbound).has(trip.outbound)
    and moved.journeys(:inbound).has(trip.inbound)
}

// Choosing a step gives her exactly that trip, at the price that it showed, with her filters as
// they were.
pub proof fn choosing_gives_the_step(
  weighing: Weighing,
  search: Search,
  filters: Filters,
  kept: Picks,
  picks: Picks,
  step: Step,
) {
  require search.problem() is none and weighing.steps(search, filters, kept).has(step)

  claim if Search.of_trip(step.trip).choices() returns choices {
    if Board(choices, filters, picks.replaced_by(step.trip)) returns board {
      board.picks.trip() == step.trip
        and board.picks.first == picks.first
        and board.lowest_price() == step.price
    }
  }

  prove is_found_on_its_dates(step.trip, search) and filters.allow(step.trip)

  if Search.of_trip(step.trip).choices() returns choices {
    a_trip_on_offer_stays_whole(choices, filters, step.trip, picks.first)
  }
}
