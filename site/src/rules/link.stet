// Writes the search, the filters, the picks and the weighing of the steps for the page's address,
// and reads them back.
import time
import ./airports { Airport }
import ./clock { minutes_per_day }
import ./filters { Filters, Hours, LegHours }
import ./picks { Picks }
import ./saved { find_journey }
import ./search { Search, first_day, last_day }
import ./steps { Counting }
import ./weighing { Weighing }

pub fn write_search(search: Search) -> Text {
  dates = [search.leave_day, search.home_day].map(day => "{time.Date.from_day_number(day)}")
  "{search.home.name}.{search.destination.name}.{dates.join(".")}"
}

pub fn read_search(text: Str) -> Search? {
  [home, destination, leave_on, home_on] = text.split('.').list() else return none
  search = Search {
    home: try Airport.from_name(home),
    destination: try Airport.from_name(destination),
    leave_day: try time.Date.parse(leave_on)?.day_number(),
    home_day: try time.Date.parse(home_on)?.day_number(),
  }

  if search.problem() is none { search } else { none }
}

pub fn write_filters(filters: Filters) -> Text {
  (outbound, inbound) = (filters.outbound, filters.inbound)
  hours = [outbound.leaves, outbound.lands, inbound.leaves, inbound.lands]
  var parts = hours.map(it => "{it.earliest}-{it.latest}")
  parts.push(write_limit(filters.max_stops))
  parts.push(if filters.avoids_overnight { "y" } else { "n" })
  parts.push(if filters.needs_one_airline { "y" } else { "n" })
  parts.push("{filters.min_hours_there}")
  parts.push(write_limit(filters.budget))
  parts.join(".")
}

fn write_limit(limit: Int?) -> Text {
  if limit is some(most) { "{most}" } else { "any" }
}

pub fn read_filters(text: Str) -> Filters? {
  parts = text.split('.').list()
  [_, _, _, _, stops, overnight, airline, stay, budget] = parts else return none
  hours_there = try stay.to_int()
  if not (0 <= hours_there <= (last_day - first_day + 1) * 24) { return none }

  Filters {
    outbound: LegHours { leaves: try read_hours(parts[0]), lands: try read_hours(parts[1]) },
    inbound: LegHours { leaves: try read_hours(parts[2]), lands: try read_hours(parts[3]) },
    max_stops: stops.to_int(),
    avoids_overnight: overnight == "y",
    needs_one_airline: airline == "y",
    min_hours_there: hours_there,
    budget: budget.to_int(),
  }
}

fn read_hours(text: Str) -> Hours? {
  (from, some(to)) = text.cut('-') else return none
  (earliest, latest) = (try from.to_int(), try to.to_int())
  if 0 <= earliest <= latest <= minutes_per_day { Hours { earliest, latest } } else { none }
}

// The picks are listed in the order that they were made. One that's left over from other cities is
// left out, since it could be read back on the wrong side.
pub fn write_picks(picks: Picks, search: Search) -> Text {
  var ids = List<Text>()
  for side in [picks.first, picks.first.other()] {
    journey = picks.on(side) else continue
    if journey.from() == search.from(side) and journey.to() == search.to(side) {
      ids.push(journey.id())
    }
  }

  ids.join("_")
}

pub fn read_picks(text: Str, home: Airport) -> Picks {
  var picks = Picks {}
  for id in text.split('_') {
    journey = find_journey(id) else continue
    picks.set(if journey.from() == home { :outbound } else { :inbound }, journey)
  }

  picks
}

pub fn write_weighing(weighing: Weighing) -> Text {
  earlier = if weighing.could_leave_earlier { "y" } else { "n" }
  later = if weighing.could_be_home_later { "y" } else { "n" }
  "{weighing.counting.name}.{earlier}.{later}"
}

pub fn read_weighing(text: Str) -> Weighing? {
  [counting, earlier, later] = text.split('.').list() else return none
  Weighing {
    counting: try Counting.from_name(counting),
    could_leave_earlier: earlier == "y",
    could_be_home_later: later == "y",
  }
}
