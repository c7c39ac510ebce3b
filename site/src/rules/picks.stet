// Picking a leg narrows the other list. Either leg may be picked first.
import ./filters { Filters }
import ./journeys { Journey }
import ./offers { Choices, best_trip_with, lowest_price, offers }
import ./trips { Side, Trip, pair }

// `first` is the side that was picked first, which is the one that she cares about most.
pub data Picks { outbound: Journey? = none, inbound: Journey? = none, first: Side = :inbound }

pub fn Picks.on(self, side: Side) -> read Journey? {
  if side == :outbound { @outbound } else { @inbound }
}

pub fn Picks.set(edit self, side: Side, journey: Journey) {
  claim @on(side) == journey and @on(side.other()) == old @on(side.other())
  claim @first == if @on(side.other()) is none { side } else { old @first }

  if @on(side.other()) is none { @first = side }
  if side == :outbound { @outbound = journey } else { @inbound = journey }
}

pub fn Picks.clear(edit self, side: Side) {
  claim @on(side) is none and @on(side.other()) == old @on(side.other()) and @first != side

  if side == :outbound { @outbound = none } else { @inbound = none }
  @first = side.other()
}

pub fn Picks.trip(self) -> Trip? { Trip { outbound: try @outbound, inbound: try @inbound } }

pub fn Picks.first_alone(self) -> Picks {
  claim result.on(@first) == @on(@first) and result.on(@first.other()) is none

  var alone = self
  alone.clear(@first.other())
  alone
}

pub fn Picks.replaced_by(self, trip: Trip) -> Picks {
  claim result.trip() == trip and result.first == @first

  Picks { outbound: trip.outbound, inbound: trip.inbound, first: @first }
}

// The journeys, the filters, and those of the picks that stand under them.
pub type Board {
  pub readonly choices: Choices,
  pub readonly filters: Filters,
  pub readonly picks: Picks,
}
  // A finished trip passes the filters.
  claim if @picks.trip() is some(trip) { @filters.allow(trip) }
  // A pick that stands is one of the journeys, and is never a dead end.
  claim every side: Side {
    if @picks.on(side) is some(picked) { has_a_pair(@choices, @filters, side, picked) }
  }
  // The first side is that of a pick that stands. With none, it's the return.
  claim if @picks.on(@picks.first) is none { @picks == Picks { first: :inbound } }

spec fn has_a_pair(choices: Choices, filters: Filters, side: Side, journey: Journey) -> Bool {
  choices.on(side).has(journey)
    and any partner in choices.on(side.other()) { filters.allow(pair(side, journey, partner)) }
}

// A pick that no trip can be made with is set aside. If two picks only rule out each other, the
// one that was made first stands.
pub fn Board.new(choices: Choices, filters: Filters, wanted: Picks) -> Board {
  claim result.choices == choices and result.filters == filters
  claim every side: Side {
    result.picks.on(side) is none or result.picks.on(side) == wanted.on(side)
  }

  // The first pick is kept if it still has a pair. So is the second, if that leaves the first
  // alone.
  spec second = wanted.first.other()
  claim if wanted.on(wanted.first) is some(picked)
      and has_a_pair(choices, filters, wanted.first, picked) {
    result.picks.on(wanted.first) == picked and result.picks.first == wanted.first
  }

  claim every partner in choices.on(wanted.first) {
    if wanted.on(second) is some(picked)
        and choices.on(second).has(picked)
        and result.is_open(wanted.first, partner)
        and filters.allow(pair(second, picked, partner)) {
      result.picks.on(second) == picked
    }
  }

  var picks = Picks {}
  keep_if_possible(edit picks, wanted, wanted.first, choices, filters)
  keep_if_possible(edit picks, wanted, wanted.first.other(), choices, filters)
  Board { choices, filters, picks }
}

fn keep_if_possible(
  edit kept: Picks,
  wanted: Picks,
  side: Side,
  choices: Choices,
  filters: Filters,
) {
  journey = wanted.on(side) else return
  has_partner = best_trip_with(side, journey, partners(side, choices, kept), filters) is not none
  if has_partner and choices.on(side).has(journey) { kept.set(side, journey) }
}

// What a journey on this side may be paired with.
fn partners(side: Side, choices: Choices, picks: Picks) -> List<Journey> {
  if picks.on(side.other()) is some(picked) { [picked] } else { choices.on(side.other()) }
}

// One side's list. Its own pick doesn't narrow it, so that she can change her mind.
pub fn Board.list(self, side: Side) -> List<Trip> {
  claim every offer in result {
    @filters.allow(offer) and @choices.on(side).has(offer.leg(side))
  }

  claim every offer in result { @is_open(side.other(), offer.leg(side.other())) }
  claim every journey in @choices.on(side) {
    every partner in @choices.on(side.other()) {
      trip = pair(side, journey, partner)
      if @is_open(side.other(), partner) and @filters.allow(trip) {
        result.any(it => it.leg(side) == journey)
          and result.all(it => it.leg(side) != journey or it.price() <= trip.price())
      }
    }
  }

  // A pick never empties a list.
  claim every outbound in @choices.outbound {
    every inbound in @choices.inbound {
      if @filters.allow(Trip { outbound, inbound }) { not result.is_empty() }
    }
  }

  offers(side, @choices.on(side), partners(side, @choices, @picks), @filters)
}

pub fn Board.best_partner(self, side: Side, journey: Journey) -> Journey? {
  claim if result is some(best) {
    @is_open(side.other(), best) and @filters.allow(pair(side, journey, best))
  }

  claim every partner in @choices.on(side.other()) {
    rival = pair(side, journey, partner)
    if @is_open(side.other(), partner) and @filters.allow(rival) {
      result is some(best) and pair(side, journey, best).price() <= rival.price()
    }
  }

  trip = try best_trip_with(side, journey, partners(side, @choices, @picks), @filters)
  trip.leg(side.other())
}

// The least that a trip with these picks can cost.
pub fn Board.lowest_price(self) -> Int? {
  claim if result is some(lowest) {
    any trip: Trip {
      trip.price() == lowest
        and @filters.allow(trip)
        and @is_open(:outbound, trip.outbound)
        and @is_open(:inbound, trip.inbound)
    }
  }

  claim every outbound in @choices.outbound {
    every inbound in @choices.inbound {
      trip = Trip { outbound, inbound }
      if @filters.allow(trip) and @is_open(:outbound, outbound) and @is_open(:inbound, inbound) {
        result is some(lowest) and lowest <= trip.price()
      }
    }
  }

  if @picks.trip() is some(trip) { return trip.price() }
  lowest_price(@list(if @picks.outbound is none { :outbound } else { :inbound }))
}

// Whether a journey is still in the running, which it isn't once another has been picked.
pub spec fn Board.is_open(self, side: Side, journey: Journey) -> Bool {
  @choices.on(side).has(journey) and (@picks.on(side) is none or @picks.on(side) == journey)
}

// Whoever picks a trip that's on offer gets all of it, in whichever order she picked its legs.
pub proof fn a_trip_on_offer_stays_whole(
  choices: Choices,
  filters: Filters,
  trip: Trip,
  first: Side,
) {
  require choices.outbound.has(trip.outbound) and choices.inbound.has(trip.inbound)

  spec wanted = Picks { outbound: trip.outbound, inbound: trip.inbound, first }
  claim if filters.allow(trip) { Board(choices, filters, wanted).picks == wanted }
}
