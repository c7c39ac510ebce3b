import tzdata
import ./samples { at, day }

table iana_name(airport: Airport) -> Str {
  :bos or :jfk => "America/New_York"
  :ord         => "America/Chicago"
  :del         => "Asia/Kolkata"
  :den         => "America/Denver"
  :dxb         => "Asia/Dubai"
  :hnl         => "Pacific/Honolulu"
  :ktm         => "Asia/Kathmandu"
  :lis         => "Europe/Lisbon"
  :lhr         => "Europe/London"
  :kef         => "Atlantic/Reykjavik"
  :sfo         => "America/Los_Angeles"
  :syd         => "Australia/Sydney"
  :hnd         => "Asia/Tokyo"
}

test "each airport's clocks agree with the tz database at every hour of a year" {
  airport = each(Airport.all)
  reference = tzdata.load(iana_name(airport)) else panic("no such zone")
  for utc in day("2027-01-01") * 1440..day("2028-01-01") * 1440 by 60 {
    shown = airport.time_at(utc)
    expect shown.offset * 60 == reference.offset_at(Moment.epoch() + 1m * utc).seconds
    expect airport.time_on(shown.day(), shown.minute_of_day()).local() == shown.local()
  }
}

test "they change when the tz database says, in every year of the timetable" {
  airport = each(Airport.all)
  reference = tzdata.load(iana_name(airport)) else panic("no such zone")
  for date in day("2019-12-25")..day("2100-01-08") {
    var instants: List<Int> = [date * 1440]
    if reference.next_change(Moment.epoch() + 24h * date) is some(change) {
      instants.extend([change.ms() / 60_000 - 1, change.ms() / 60_000])
    }

    for utc in instants {
      expect airport.time_at(utc).offset * 60
        == reference.offset_at(Moment.epoch() + 1m * utc).seconds
    }
  }
}

test "distances are within 1% of the real ones" {
  (from, to, km) = each(
    (Airport.bos, Airport.sfo, 4352.0),
    (Airport.jfk, Airport.lhr, 5555.0),
    (Airport.ord, Airport.den, 1430.0),
    (Airport.kef, Airport.lis, 2950.0),
    (Airport.dxb, Airport.syd, 12_039.0),
    (Airport.del, Airport.ktm, 815.0),
    (Airport.hnd, Airport.hnl, 6202.0),
  )
  expect (from.km_to(to) - km).abs() < km / 100.0
  expect from.km_to(from) < 0.001
}

test "a time that's skipped is an hour later, and one that's repeated is the first" {
  expect at(:jfk, "2027-03-14 02:30") == at(:jfk, "2027-03-14 03:30")
  expect at(:jfk, "2027-11-07 01:30").offset == -240
}
