import ./brute_force { id_of }
import ./journeys { Journey }
import ./samples { a_day_there, hours, march, scheduled }

type Minute = Int where 0 <= it <= 1440

fn in_order(ends: (Minute, Minute)) -> Hours {
  Hours { earliest: min(ends.0, ends.1), latest: max(ends.0, ends.1) }
}

test "filters read back as they were written" (
  ends: [(Minute, Minute); 4],
  others: Filters,
  stay: u16,
) {
  filters = Filters {
    ..others,
    outbound: LegHours { leaves: in_order(ends[0]), lands: in_order(ends[1]) },
    inbound: LegHours { leaves: in_order(ends[2]), lands: in_order(ends[3]) },
    min_hours_there: stay,
  }

  expect read_filters(write_filters(filters)) == filters
}

test "a weighing reads back as it was written" (weighing: Weighing) {
  expect read_weighing(write_weighing(weighing)) == weighing
}

const nonstop_out = Journey(scheduled(:bos, "2027-03-05 17:50", :sfo))
const nonstop_back = Journey(scheduled(:sfo, "2027-03-07 08:05", :bos))

test "picks keep their order" {
  (out, back) = (id_of(nonstop_out.flights), id_of(nonstop_back.flights))
  text = each("{out}_{back}", "{back}_{out}", out, back, "")
  expect write_picks(read_picks(text, :bos), march) == text
}

test "picks for other cities aren't written" {
  (home, destination) = each((Airport.sfo, Airport.bos), (Airport.bos, Airport.jfk))
  picks = Picks { outbound: nonstop_out, inbound: nonstop_back, first: :outbound }
  expect write_picks(picks, Search { ..march, home, destination }) == ""
}

// The other tests have this file write their links, so only this one would notice a new spelling,
// which would break the links that people have kept.
test "each part of a link is spelled as it always was" {
  expect read_search("bos.sfo.2027-03-05.2027-03-07") == march
  expect read_filters("0-1440.0-1440.0-1440.0-1440.any.n.n.24.any") == a_day_there
  expect read_filters("360-720.0-1200.60-120.480-1080.1.y.n.30.440") == Filters {
    outbound: LegHours { leaves: hours("06:00", "12:00"), lands: hours(to: "20:00") },
    inbound: LegHours { leaves: hours("01:00", "02:00"), lands: hours("08:00", "18:00") },
    max_stops: 1,
    avoids_overnight: true,
    min_hours_there: 30,
    budget: 440,
  }

  expect read_picks("121.20882_130.20884", :bos)
    == Picks { outbound: nonstop_out, inbound: nonstop_back, first: :outbound }
  expect read_weighing("all_hours.y.n") == Weighing { could_leave_earlier: true }
  expect read_weighing("waking_hours.n.y")
    == Weighing { counting: :waking_hours, could_be_home_later: true }
}

test "what the page couldn't have written isn't read" {
  expect read_search("bos.bos.2027-03-05.2027-03-07") is none
  expect read_search("bos.sfo.2027-03-07.2027-03-05") is none

  ends_before_it_starts = "900-60"
  expect read_filters("{ends_before_it_starts}.0-1440.0-1440.0-1440.any.n.n.0.any") is none
  expect read_filters(write_filters(Filters { min_hours_there: Int.max_value() })) is none
  expect read_weighing("") is none and read_weighing("happy_hours.y.y") is none
}
