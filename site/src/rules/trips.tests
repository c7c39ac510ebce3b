import ./samples {
  evening_out, flight, journey, morning_back, morning_out, overnight_out, red_eye_back,
}

test "the discount needs every flight of both journeys to be on one airline" {
  // Heron's 15% of $550 is $82.50.
  expect pair(:outbound, morning_out, morning_back).price() == 468
  expect pair(:outbound, evening_out, morning_back).price() == 530
  expect pair(:outbound, overnight_out, morning_back).price() == 440
}

test "the time there runs from landing to taking off" {
  trip = pair(:outbound, evening_out, morning_back)
  expect trip.minutes_there() == 36 * 60
  expect trip.waking_minutes_there() == 30 + 15 * 60 + 150
  expect trip.minutes_traveling() == 390 + 330
}

test "a return can't leave before the traveler could catch it" {
  in_time = journey([flight(:bos, "16 17:35", :sfo, "16 21:05")])
  too_late = journey([flight(:bos, "16 17:36", :sfo, "16 21:06")])
  expect pair(:outbound, in_time, red_eye_back).can_be_flown()
  expect not pair(:outbound, too_late, red_eye_back).can_be_flown()
}
