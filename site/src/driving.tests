// Helpers for the page tests. The test clock says Monday 1 March 2027, so the page opens on Boston
// to San Francisco, from Friday the 5th to Sunday the 7th. The figures that the tests expect were
// worked out from timetable.txt by hand or by a separate script, and not copied from the page.
import test_tabs { BrowserTab, css }
import ./rules/brute_force { id_of }
import ./rules/filters { Filters }
import ./rules/link
import ./rules/samples { a_day_there_and_dinner, january, listed, march, search_for }
import ./rules/search { Search }
import ./rules/weighing { Weighing }

// The tests name a journey by its row's times. These are between Boston and San Francisco, on any
// ordinary weekend.
pub const morning_nonstop = "Fri 07:35 → Fri 11:16"
pub const evening_nonstop = "Fri 17:50 → Fri 21:31"
pub const early_lark = "Fri 06:25 → Fri 11:26"
pub const midday_lark = "Fri 11:45 → Fri 16:56"
pub const red_eye = "Sat 22:40 → Sun 07:18"
pub const sunday_nonstop = "Sun 08:05 → Sun 16:43"
pub const saturday_lark = "Sat 19:30 → Sun 05:47"
pub const sunday_lark = "Sun 05:45 → Sun 16:12"

pub data RoundTrip { search: Search, outbound: Text, inbound: Text }

// Each of these is named for its price.
pub const trip_385 = RoundTrip { search: january, outbound: midday_lark, inbound: saturday_lark }
pub const trip_431 = RoundTrip { search: january, outbound: early_lark, inbound: sunday_lark }

pub const trip_407 = RoundTrip {
  search: january,
  outbound: "Fri 18:20 → Sat 11:26",
  inbound: "Sun 12:15 → Sun 22:27",
}

pub const trip_455 = RoundTrip { search: march, outbound: evening_nonstop, inbound: red_eye }
pub const trip_591 = RoundTrip { search: march, outbound: evening_nonstop, inbound: sunday_nonstop }

// A pin with figures that are about as long as any.
pub const three_months_away = RoundTrip {
  search: search_for(:syd, :sfo, "2027-03-22", "2027-06-23"),
  outbound: "Mon 11:15 → Mon 06:51",
  inbound: "Mon 22:35 → Wed 06:33",
}

pub fn RoundTrip.outbound_first(self) -> List<Text> { [@outbound, @inbound] }
pub fn RoundTrip.return_first(self) -> List<Text> { [@inbound, @outbound] }
pub fn RoundTrip.id(self) -> Text { ids(@search, @outbound_first()) }

fn ids(search: Search, journeys: [Text]) -> Text {
  journeys.map(it => id_of(listed(search, it).flights)).join("_")
}

// A link that has only these parts, and leaves the rest as the page opens. The picks are in the
// order that she made them.
pub fn link_to(
  search: Search? = none,
  filters: Filters? = none,
  picks: List<Text> = [],
  weighing: Weighing? = none,
) -> Text {
  var parts = List<Text>()
  if search is some(it) { parts.push("trip={link.write_search(it)}") }
  if not picks.is_empty() { parts.push("picks={ids(search else march, picks)}") }
  if filters is some(it) { parts.push("filters={link.write_filters(it)}") }
  if weighing is some(it) { parts.push("steps={link.write_weighing(it)}") }
  "/?{parts.join("&")}"
}

pub const january_at_any_hour = link_to(january)
pub const january_by_dinner = link_to(january, a_day_there_and_dinner)

pub fn store_pins(tab: BrowserTab, trips: [RoundTrip]) { store_ids(tab, trips.map(it => it.id())) }

// Storage may hold ids that no trip has.
pub fn store_ids(tab: BrowserTab, saved: [Text]) {
  tab.store(:local, "pins", "\{\"ids\": [{saved.map(id => "\"{id}\"").join(", ")}]}")
}

// Clicks the row with these times, in the list "outbound" or "inbound".
pub fn pick(tab: BrowserTab, list: Str, times: Str) {
  tab.click(css("#{list} .times", text: times))
}

pub fn times(tab: BrowserTab, list: Str) -> List<Text> { tab.texts(css("#{list} .times")) }
pub fn prices(tab: BrowserTab, list: Str) -> List<Text> { tab.texts(css("#{list} .price")) }
pub fn picked(tab: BrowserTab) -> List<Text> { tab.texts(css(".picked .times")) }

pub fn suggestions(tab: BrowserTab) -> List<Text> { tab.texts(css(".no-trips button")) }

// The price in the bottom bar, such as "Trips from $371" or "Round trip $591".
pub fn total(tab: BrowserTab) -> Text {
  [shown] = tab.texts(css(".total")) else panic("the bar has no price")
  shown
}

pub fn list_sizes(tab: BrowserTab) -> (Int, Int) {
  (tab.count(css("#outbound li")), tab.count(css("#inbound li")))
}

// How many rows a list has, and the sum of their prices, which one wrong price would change.
pub fn tally(tab: BrowserTab, list: Str) -> (Int, Int) {
  amounts = prices(tab, list).filter_map(text => text.cut('$').1?.replace(",", "").to_int())
  (amounts.size, amounts.sum())
}

// What each slider that she has moved says, such as "by 18:00", in the panel's order.
pub fn hours_set(tab: BrowserTab) -> List<Text> { tab.texts(css(".reading .set")) }

const dinner_switch = css(".dinner input")

pub fn wants_dinner(tab: BrowserTab) -> Bool { tab.is_checked(dinner_switch) }
pub fn toggle_dinner(tab: BrowserTab) { tab.click(dinner_switch) }
