// Where and when. Both days are on the calendar at home: the day of leaving, and of getting back.
import ./airports { Airport }
import ./clock { weekday }
import ./journeys { Journey }
import ./offers { Choices }
import ./routes
import ./trips { Side, Trip }

// The timetable runs from the start of 2020 to the end of 2099.
pub const first_day = 18_262
pub const last_day = 47_481

pub data Search { home: Airport, destination: Airport, leave_day: Int, home_day: Int }

pub fn Search.problem(self) -> Str? {
  if @home == @destination { return "Choose two different cities." }
  if min(@leave_day, @home_day) < first_day or max(@leave_day, @home_day) > last_day {
    return "The timetable runs from 2020 to 2099."
  }

  if @home_day < @leave_day { "You can't be home before you leave." } else { none }
}

// From the next Friday after today to the Sunday after that.
pub fn next_weekend(today: Int) -> Search {
  friday = today + 1 + (3 - weekday(today)).floor_mod(7)
  Search { home: :bos, destination: :sfo, leave_day: friday, home_day: friday + 2 }
}

pub fn Search.of_trip(trip: Trip) -> Search {
  claim if trip.can_be_flown() {
    result.asks_for(:outbound, trip.outbound) and result.asks_for(:inbound, trip.inbound)
  }

  Search {
    home: trip.outbound.from(),
    destination: trip.outbound.to(),
    leave_day: trip.outbound.leaves().day(),
    home_day: trip.inbound.lands().day(),
  }
}

pub fn Search.from(self, side: Side) -> Airport {
  if side == :outbound { @home } else { @destination }
}

pub fn Search.to(self, side: Side) -> Airport { @from(side.other()) }

pub fn Search.day(self, side: Side) -> Int {
  if side == :outbound { @leave_day } else { @home_day }
}

pub fn Search.with_day(self, side: Side, day: Int) -> Search {
  claim (result.home, result.destination) == (@home, @destination)
  claim result.day(side) == day and result.day(side.other()) == @day(side.other())

  match side {
    :outbound => Search { ..self, leave_day: day }
    :inbound => Search { ..self, home_day: day }
  }
}

// Whether a journey joins this search's cities, in this side's direction and on its day.
pub spec fn Search.asks_for(self, side: Side, journey: Journey) -> Bool {
  match side {
    :outbound => journey.joins(@home, @destination) and journey.leaves_on(@leave_day)
    :inbound => journey.joins(@destination, @home) and journey.lands_on(@home_day)
  }
}

pub fn Search.journeys(self, side: Side) -> List<Journey> {
  claim every journey in result { @asks_for(side, journey) }

  match side {
    :outbound => routes.leaving_on(@home, @destination, @leave_day)
    :inbound => routes.landing_on(@destination, @home, @home_day)
  }
}

pub fn Search.choices(self) -> Choices {
  claim every journey in result.outbound { @asks_for(:outbound, journey) }
  claim every journey in result.inbound { @asks_for(:inbound, journey) }

  Choices { outbound: @journeys(:outbound), inbound: @journeys(:inbound) }
}
