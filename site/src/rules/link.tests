type Minute = Int where 0 <= it <= 1440

fn hours(ends: (Minute, Minute)) -> Hours {
  Hours { earliest: min(ends.0, ends.1), latest: max(ends.0, ends.1) }
}

test "filters read back as they were written" (
  ends: [(Minute, Minute); 4],
  others: Filters,
  stay: u16,
) {
  filters = Filters {
    ..others,
    outbound: LegHours { leaves: hours(ends[0]), lands: hours(ends[1]) },
    inbound: LegHours { leaves: hours(ends[2]), lands: hours(ends[3]) },
    min_hours_there: stay,
  }

  expect read_filters(write_filters(filters)) == filters
}

test "a weighing reads back as it was written" (weighing: Weighing) {
  expect read_weighing(write_weighing(weighing)) == weighing
}

const to_san_francisco = Search {
  home: :bos,
  destination: :sfo,
  leave_day: 20_882,
  home_day: 20_884,
}

test "picks keep their order" {
  text = each("121.20882_130.20884", "130.20884_121.20882", "121.20882", "130.20884", "")
  expect write_picks(read_picks(text, :bos), to_san_francisco) == text
}

test "picks for other cities aren't written" {
  (home, destination) = each((Airport.sfo, Airport.bos), (Airport.bos, Airport.jfk))
  search = Search { ..to_san_francisco, home, destination }
  expect write_picks(read_picks("121.20882_130.20884", :bos), search) == ""
}

test "what the page couldn't have written isn't read" {
  expect read_search("bos.bos.2027-03-05.2027-03-07") is none
  expect read_search("bos.sfo.2027-03-07.2027-03-05") is none
  expect read_filters("900-60.0-1440.0-1440.0-1440.any.n.n.0.any") is none
  expect read_filters("0-1440.0-1440.0-1440.0-1440.any.n.n.9223372036854775807.any") is none
  expect read_weighing("") is none and read_weighing("happy_hours.y.y") is none
}
