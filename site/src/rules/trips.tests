import ./airports { Airport }
import ./journeys { Flight }
import ./samples {
  at, evening_out, flight, journey, morning_back, morning_out, overnight_out, red_eye_back,
}

test "the discount needs every flight of both journeys to be on one airline" {
  // Heron's 15% of $550 is $82.50.
  expect pair(:outbound, morning_out, morning_back).price() == 468
  expect pair(:outbound, evening_out, morning_back).price() == 530
  expect pair(:outbound, overnight_out, morning_back).price() == 440
}

test "the time there runs from landing to taking off" {
  trip = pair(:outbound, evening_out, morning_back)
  expect trip.minutes_there() == 36 * 60
  expect trip.waking_minutes_there() == 30 + 15 * 60 + 150
  expect trip.minutes_traveling() == 390 + 330
}

type Days = Int where 0 <= it <= 3
type Minute = Int where 0 <= it < 1440

test "the waking hours are the stay's minutes from 07:00 to 22:00, even if the clocks change" (
  landing: Minute,
  days: Days,
  extra: Minute,
) {
  lands = at(:sfo, each("2027-03-13 12:00", "2027-11-06 12:00")).utc + landing
  leaves = lands + days * 1440 + extra
  trip = Trip {
    outbound: Journey(Flight(:lark, 1, :bos, :sfo, Airport.bos.time_at(lands - 400), 400, 100)),
    inbound: Journey(Flight(:lark, 2, :sfo, :bos, Airport.sfo.time_at(leaves), 330, 100)),
  }

  var awake = 0
  for utc in lands..leaves {
    if 420 <= Airport.sfo.time_at(utc).minute_of_day() < 1320 { awake += 1 }
  }

  expect trip.waking_minutes_there() == awake
}

test "a return can't leave before the traveler could catch it" {
  in_time = journey([flight(:bos, "16 17:35", :sfo, "16 21:05")])
  too_late = journey([flight(:bos, "16 17:36", :sfo, "16 21:06")])
  expect pair(:outbound, in_time, red_eye_back).can_be_flown()
  expect not pair(:outbound, too_late, red_eye_back).can_be_flown()
}
