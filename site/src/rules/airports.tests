import tzdata
import ./samples { at, day }

table iana_name(airport: Airport) -> Str {
  :bos or :jfk => "America/New_York"
  :ord         => "America/Chicago"
  :del         => "Asia/Kolkata"
  :den         => "America/Denver"
  :dxb         => "Asia/Dubai"
  :hnl         => "Pacific/Honolulu"
  :ktm         => "Asia/Kathmandu"
  :lis         => "Europe/Lisbon"
  :lhr         => "Europe/London"
  :kef         => "Atlantic/Reykjavik"
  :sfo         => "America/Los_Angeles"
  :syd         => "Australia/Sydney"
  :hnd         => "Asia/Tokyo"
}

test "each airport's clocks agree with the tz database at every hour of a year" {
  airport = each(Airport.all)
  reference = tzdata.load(iana_name(airport)) else panic("no such zone")
  for utc in day("2027-01-01") * 1440..day("2028-01-01") * 1440 by 60 {
    shown = airport.time_at(utc)
    expect shown.offset * 60 == reference.offset_at(Moment.epoch() + 1m * utc).seconds
    expect airport.time_on(shown.day(), shown.minute_of_day()).local() == shown.local()
  }
}

test "a time that's skipped is an hour later, and one that's repeated is the first" {
  expect at(:jfk, "2027-03-14 02:30") == at(:jfk, "2027-03-14 03:30")
  expect at(:jfk, "2027-11-07 01:30").offset == -240
}
