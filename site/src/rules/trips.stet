// A trip pairs a journey out with a journey back. Its price depends on the pairing.
import ./airlines { Airline }
import ./clock { Time, hour, minutes_between }
import ./journeys { Journey, connects }

pub type Side = outbound | inbound

pub fn Side.other(self) -> Side {
  claim result != self

  if self == :outbound { :inbound } else { :outbound }
}

pub data Trip { outbound: Journey, inbound: Journey }

// The trip that has this journey on this side, and the partner on the other.
pub fn pair(side: Side, journey: Journey, partner: Journey) -> Trip {
  claim result.leg(side) == journey and result.leg(side.other()) == partner

  match side {
    :outbound => Trip { outbound: journey, inbound: partner }
    :inbound => Trip { outbound: partner, inbound: journey }
  }
}

pub fn Trip.leg(self, side: Side) -> read Journey {
  if side == :outbound { @outbound } else { @inbound }
}

pub fn Trip.id(self) -> Text { "{@outbound.id()}_{@inbound.id()}" }

// Turning round is a connection too, so it needs the destination's minimum time.
pub fn Trip.can_be_flown(self) -> Bool {
  spec arrival = @outbound.flights[@outbound.flights.size - 1]
  spec stay = @inbound.flights[0].leaves.utc - arrival.lands.utc
  claim result
    == (@inbound.joins(arrival.to, @outbound.flights[0].from)
      and stay >= arrival.to.minimum_connection)

  connects(@outbound.last_flight(), @inbound.flights[0]) and @inbound.to() == @outbound.from()
}

// The airline that flies every flight in both directions, if there is one.
pub fn Trip.sole_airline(self) -> Airline? {
  claim every airline: Airline {
    flies_out = every flight in @outbound.flights { flight.airline == airline }
    flies_back = every flight in @inbound.flights { flight.airline == airline }
    (result == airline) == (flies_out and flies_back)
  }

  first = @outbound.flights[0].airline
  if @inbound.is_all_on(first) and @outbound.is_all_on(first) { first } else { none }
}

pub fn Trip.fares(self) -> Int { @outbound.fare() + @inbound.fare() }

// The same-airline discount, rounded down to a whole dollar.
pub fn Trip.discount(self) -> Int {
  airline = @sole_airline() else return 0
  @fares() * airline.discount / 100
}

pub fn Trip.price(self) -> Int {
  spec fares = @outbound.flights.sum(it => it.fare) + @inbound.flights.sum(it => it.fare)
  claim if @sole_airline() is some(airline) {
    result == fares - fares * airline.discount / 100
  } else {
    result == fares
  }

  // Nobody pays more for a pair than for its flights, and nobody is paid to fly.
  claim 0 <= result <= fares

  @fares() - @discount()
}

// From landing at the destination to taking off again.
pub fn Trip.minutes_there(self) -> Int {
  // Each minute away from home is spent on the way out, there, or on the way back.
  claim @outbound.minutes() + result + @inbound.minutes()
    == @inbound.lands().utc - @outbound.leaves().utc

  minutes_between(@outbound.lands(), @inbound.leaves())
}

pub fn Trip.minutes_traveling(self) -> Int { @outbound.minutes() + @inbound.minutes() }

pub const waking_starts = 7 * hour
pub const waking_ends = 22 * hour

// The part of the stay from 07:00 to 22:00. Clocks only change at night, so local times are exact.
pub fn Trip.waking_minutes_there(self) -> Int {
  waking_minutes_before(@inbound.leaves()) - waking_minutes_before(@outbound.lands())
}

fn waking_minutes_before(time: Time) -> Int {
  today = time.minute_of_day().clamp(waking_starts, waking_ends) - waking_starts
  time.day() * (waking_ends - waking_starts) + today
}

// Of two trips at one price, the better has less traveling, and then more time there.
pub fn Trip.is_better_than(self, other: Trip) -> Bool {
  (price, other_price) = (@price(), other.price())
  if price != other_price { return price < other_price }
  (@minutes_traveling(), other.minutes_there()) < (other.minutes_traveling(), @minutes_there())
}
