// Helpers for the page tests. The test clock says Monday 1 March 2027, so the page opens on Boston
// to San Francisco, from Friday the 5th to Sunday the 7th. The figures that the tests expect were
// worked out from timetable.txt by hand or by a separate script, and not copied from the page.
import test_tabs { BrowserTab, css }

// Clicks the row with these times, in the list "outbound" or "inbound".
pub fn pick(tab: BrowserTab, list: Str, times: Str) {
  tab.click(css("#{list} .times", text: times))
}

pub fn times(tab: BrowserTab, list: Str) -> List<Text> { tab.texts(css("#{list} .times")) }
pub fn prices(tab: BrowserTab, list: Str) -> List<Text> { tab.texts(css("#{list} .price")) }
pub fn picked(tab: BrowserTab) -> List<Text> { tab.texts(css(".picked .times")) }

// The price in the bottom bar, such as "Trips from $371" or "Round trip $591".
pub fn total(tab: BrowserTab) -> Text {
  [shown] = tab.texts(css(".total")) else panic("the bar has no price")
  shown
}

pub fn list_sizes(tab: BrowserTab) -> (Int, Int) {
  (tab.count(css("#outbound li")), tab.count(css("#inbound li")))
}

// How many rows a list has, and the sum of their prices, which one wrong price would change.
pub fn tally(tab: BrowserTab, list: Str) -> (Int, Int) {
  amounts = prices(tab, list).filter_map(text => text.cut('$').1?.replace(",", "").to_int())
  (amounts.size, amounts.sum())
}

pub const evening_nonstop = "Fri 17:50 → Fri 21:31"
pub const red_eye = "Sat 22:40 → Sun 07:18"
pub const sunday_nonstop = "Sun 08:05 → Sun 16:43"

// Boston to San Francisco from 15 to 17 January 2027, with 24 hours there and home by dinner. It's
// written as links were before they had the steps' choices.
pub const january_by_dinner =
  "/?trip=bos.sfo.2027-01-15.2027-01-17&picks=&filters=0-1440.0-1440.0-1440.0-1080.any.n.n.24.any"

pub const early_lark = "Fri 06:25 → Fri 11:26"
pub const sunday_lark = "Sun 05:45 → Sun 16:12"

// The same search with the dinner switch off.
pub const january_at_any_hour = "/?trip=bos.sfo.2027-01-15.2027-01-17"

// The ids of three of its trips, which are home at 05:47, 16:12 and 22:27.
pub const trip_385 = "811.20833-822.20833_832.20834-803.20834"
pub const trip_431 = "810.20833-821.20833_830.20835-801.20835"
pub const trip_407 = "812.20833-821.20834_831.20835-802.20835"

pub fn store_pins(tab: BrowserTab, ids: [Text]) {
  tab.store(:local, "pins", "\{\"ids\": [{ids.map(id => "\"{id}\"").join(", ")}]}")
}

// What each slider that she has moved says, such as "by 18:00", in the panel's order.
pub fn hours_set(tab: BrowserTab) -> List<Text> { tab.texts(css(".reading .set")) }

const dinner_switch = css(".dinner input")

pub fn wants_dinner(tab: BrowserTab) -> Bool { tab.is_checked(dinner_switch) }
pub fn toggle_dinner(tab: BrowserTab) { tab.click(dinner_switch) }
