// The airports and their time zones are real. Their minimum connection times are made up.
import zone
import ./clock { Time, minutes_per_day }

pub table Airport | city: Str       | minimum_connection: Int | latitude: F64 | longitude: F64 {
  bos             | "Boston"        | 40                      | 42.4          | -71.0
  ord             | "Chicago"       | 50                      | 42.0          | -87.9
  del             | "Delhi"         | 90                      | 28.6          | 77.1
  den             | "Denver"        | 35                      | 39.9          | -104.7
  dxb             | "Dubai"         | 75                      | 25.3          | 55.4
  hnl             | "Honolulu"      | 60                      | 21.3          | -157.9
  ktm             | "Kathmandu"     | 80                      | 27.7          | 85.4
  lis             | "Lisbon"        | 55                      | 38.8          | -9.1
  lhr             | "London"        | 90                      | 51.5          | -0.5
  jfk             | "New York"      | 70                      | 40.6          | -73.8
  kef             | "Reykjavík"     | 30                      | 64.0          | -22.6
  sfo             | "San Francisco" | 55                      | 37.6          | -122.4
  syd             | "Sydney"        | 75                      | -33.9         | 151.2
  hnd             | "Tokyo"         | 65                      | 35.6          | 139.8
}

// Each zone is a POSIX TZ rule, which spares the page a download of the whole tz database.
table zone_rule(airport: Airport) -> Str {
  :hnl         => "HST10"
  :sfo         => "PST8PDT,M3.2.0,M11.1.0"
  :den         => "MST7MDT,M3.2.0,M11.1.0"
  :ord         => "CST6CDT,M3.2.0,M11.1.0"
  :bos or :jfk => "EST5EDT,M3.2.0,M11.1.0"
  :kef         => "GMT0"
  :lis or :lhr => "GMT0BST,M3.5.0/1,M10.5.0"
  :dxb         => "GST-4"
  :del         => "IST-5:30"
  :ktm         => "NPT-5:45"
  :hnd         => "JST-9"
  :syd         => "AEST-10AEDT,M10.1.0,M4.1.0/3"
}

const zones: List<zone.Zone> = Airport.all.map(airport => {
  zone.parse_posix(zone_rule(airport)) else panic("a zone's rule is misspelled")
})

const ms_per_minute = 60_000

pub fn Airport.code(self) -> Text { @name.upper_ascii() }

// An instant, as this airport's clocks show it.
pub fn Airport.time_at(self, utc: Int) -> Time {
  claim result.utc == utc

  moment = Moment.epoch() + Duration.from_ms(utc * ms_per_minute)
  Time { utc, offset: zones[Int(self)].offset_at(moment).seconds / 60 }
}

// Whether a time has the offset that this airport's clocks have at that instant.
pub spec fn Airport.shows(self, time: Time) -> Bool {
  @time_at(time.utc) returns _ and @time_at(time.utc) == time
}

// When this airport's clocks show a minute of a day. If they show it twice, this is the first time.
// If they skip it, this is when they would have shown it.
pub fn Airport.time_on(self, day: Int, minute: Int) -> Time {
  claim @shows(result)

  local = day * minutes_per_day + minute
  before = @time_at(local - minutes_per_day).offset
  after = @time_at(local + minutes_per_day).offset
  by_old_clock = @time_at(local - before)
  by_new_clock = @time_at(local - after)

  if by_old_clock.local() != local and by_new_clock.local() == local {
    by_new_clock
  } else {
    by_old_clock
  }
}

const earth_radius_km = 6371.0
const radians_per_degree = 0.017453292519943295

pub fn Airport.km_to(self, other: Airport) -> F64 {
  (here, there) = (@latitude * radians_per_degree, other.latitude * radians_per_degree)
  across = (other.longitude - @longitude) * radians_per_degree
  cosine = here.sin() * there.sin() + here.cos() * there.cos() * across.cos()
  min(cosine, 1.0).acos() * earth_radius_km
}
