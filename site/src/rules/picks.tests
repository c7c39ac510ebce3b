import ./samples { evening_out, morning_back, morning_out, noon_back, weekend }

const long_stay = Filters { min_hours_there: 37 }

fn picked(choices: [(Side, Journey)]) -> Picks {
  var picks = Picks {}
  for (side, journey) in choices { picks.set(side, journey) }

  picks
}

fn prices(board: Board, side: Side) -> List<Int> { board.list(side).map(it => it.price()) }

test "picking the return narrows the outbound list, and leaves its own alone" {
  board = Board(weekend, long_stay, picked([(:inbound, morning_back)]))
  expect board.list(:outbound) == [pair(:outbound, morning_out, morning_back)]
  expect prices(board, :inbound) == [468, 497]
}

test "picking the outbound narrows the returns" {
  board = Board(weekend, long_stay, picked([(:outbound, evening_out)]))
  expect board.list(:inbound) == [pair(:outbound, evening_out, noon_back)]
}

test "when a filter comes between two picks, the first stands" {
  back_first = picked([(:inbound, morning_back), (:outbound, evening_out)])
  expect Board(weekend, long_stay, back_first).picks == Picks { inbound: morning_back }

  out_first = picked([(:outbound, evening_out), (:inbound, morning_back)])
  expect Board(weekend, long_stay, out_first).picks
    == Picks { outbound: evening_out, first: :outbound }
}

test "the second pick stands if the first is ruled out by itself" {
  picks = picked([(:inbound, morning_back), (:outbound, morning_out)])
  expect Board(weekend, Filters { min_hours_there: 48 }, picks).picks
    == Picks { outbound: morning_out, first: :outbound }
}

test "a pick from another search is set aside, though it would pair with the other" {
  choices = Choices { ..weekend, outbound: [evening_out] }
  board = Board(choices, Filters {}, picked([(:outbound, morning_out), (:inbound, morning_back)]))
  expect board.picks == Picks { inbound: morning_back }
  expect board.lowest_price() == 530
}

test "picking a row is never a dead end, and its price can still be had" (
  clicks: List<(Side, u8)>,
  hours: u8,
  needs_one_airline: Bool,
) {
  filters = Filters { min_hours_there: hours % 36, needs_one_airline }
  var picks = Picks {}
  for (side, row) in clicks {
    rows = Board(weekend, filters, picks).list(side)
    offer = rows[Int(row) % rows.size]
    picks.set(side, offer.leg(side))

    board = Board(weekend, filters, picks)
    expect board.picks == picks
    expect board.list(side.other()).has(offer)
  }
}
