import ./samples { at, day }

fn flight(number: Int, date: Str) -> Flight {
  find_flight(number, day(date)) else panic("no such flight")
}

test "no two services share a number" {
  expect Set.of(services.map(it => it.number)).size == services.size
}

test "a red-eye lands the next morning, by the clocks where it lands" {
  red_eye = flight(131, "2027-01-16")
  expect red_eye.leaves == at(:sfo, "2027-01-16 22:40")
  expect red_eye.lands == at(:bos, "2027-01-17 07:18")
}

test "a flight lands an hour later or earlier by the clock if the clocks change on the way" {
  expect flight(131, "2027-03-13").lands == at(:bos, "2027-03-14 08:18")
  expect flight(131, "2027-11-06").lands == at(:bos, "2027-11-07 06:18")
}

test "every service leaves at the timetable's local time, on every day of a year" {
  for service in services {
    for date in day("2027-01-01")..day("2028-01-01") {
      leaves = service.flight_on(date).leaves
      expect (service.number, leaves.day(), leaves.minute_of_day())
        == (service.number, date, service.leaves_at)
    }
  }
}

test "a service only flies on its own days" {
  monday = day("2027-01-11")
  flies = List.filled_by(7, i => departures(:hnd, monday + i).any(it => it.to == :ktm))
  expect flies == [true, false, true, false, true, false, true]
  expect find_flight(1080, monday) is not none and find_flight(1080, monday + 1) is none
}

test "a line with a mistake isn't read" {
  expect parse_line("lark 1 bos den 4:38 120 MTWTFSS 06:25 11:45")?.size == 2
  expect parse_line("lark 1 bos xyz 4:38 120 MTWTFSS 06:25") is none
  expect parse_line("lark 1 bos den 4:38 120 MTWTFS 06:25") is none
  expect parse_line("lark 1 bos den 4:38 120 MTWTFSS 0625") is none
}
