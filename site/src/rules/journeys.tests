import ./samples { flight, journey }

test "a connection may be as short as its airport's minimum, and no shorter" {
  to_denver = Journey(flight(:bos, "15 07:00", :den, "15 09:30"))
  expect to_denver.followed_by(flight(:den, "15 10:05", :sfo, "15 11:45")) is not none
  expect to_denver.followed_by(flight(:den, "15 10:04", :sfo, "15 11:45")) is none

  to_london = Journey(flight(:bos, "15 11:30", :lhr, "15 23:00"))
  expect to_london.followed_by(flight(:lhr, "16 00:30", :del, "16 14:30")) is not none
  expect to_london.followed_by(flight(:lhr, "16 00:29", :del, "16 14:30")) is none
}

test "a wait may last 6 hours by day and 15 overnight, and no longer" {
  by_day = Journey(flight(:bos, "15 07:00", :den, "15 09:30"))
  expect by_day.followed_by(flight(:den, "15 15:30", :sfo, "15 17:15")) is not none
  expect by_day.followed_by(flight(:den, "15 15:31", :sfo, "15 17:15")) is none

  by_night = Journey(flight(:bos, "15 15:30", :den, "15 18:00"))
  expect by_night.followed_by(flight(:den, "16 09:00", :sfo, "16 10:45")) is not none
  expect by_night.followed_by(flight(:den, "16 09:01", :sfo, "16 10:45")) is none

  // This is past midnight, but isn't overnight.
  expect by_night.followed_by(flight(:den, "16 00:30", :sfo, "16 02:15")) is none
}

test "the next flight has to leave from where the last one landed" {
  to_denver = Journey(flight(:bos, "15 07:00", :den, "15 09:30"))
  expect to_denver.followed_by(flight(:ord, "15 15:00", :sfo, "15 17:40")) is none
}

test "a journey adds up its time, its waits and its fares" {
  east = journey([
    flight(:lhr, "15 10:00", :del, "15 23:55", fare: 400),
    flight(:del, "16 07:00", :ktm, "16 08:55", fare: 70),
  ])
  expect east.flights.map(it => it.minutes()) == [505, 100]
  expect east.waits().map(it => (it.airport, it.minutes())) == [(Airport.del, 425)]
  expect (east.minutes(), east.stops(), east.fare()) == (1030, 1, 470)
  expect east.has_overnight_wait()
}
