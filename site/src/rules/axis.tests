import ./samples { at }

fn between(start: Str, end: Str) -> Axis {
  Axis { start: at(:bos, start).utc, end: at(:bos, end).utc }
}

test "each city's ticks and nights are on its own clock" {
  axis = between("2027-01-15 05:00", "2027-01-16 01:00")
  expect axis.ticks(:bos).map(it => it.minute_of_day() / 60) == [6, 9, 12, 15, 18, 21, 0]
  expect axis.ticks(:sfo).map(it => it.minute_of_day() / 60) == [3, 6, 9, 12, 15, 18, 21]
  expect axis.nights(:bos) == [Span { left: 0.0, width: 10.0 }, Span { left: 85.0, width: 15.0 }]
  expect axis.nights(:sfo) == [Span { left: 0.0, width: 25.0 }]
}

test "an hour that the clocks skip has no tick" {
  axis = between("2027-03-14 00:00", "2027-03-14 05:00")
  expect axis.ticks(:bos).map(it => it.minute_of_day() / 60) == [0, 1, 3, 4]
}

expect Axis.around([]) is none
