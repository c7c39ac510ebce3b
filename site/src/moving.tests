import test_tabs { BrowserTab, css, open_tab, role, wait }
import ./driving {
  early_lark, hours_set, january_by_dinner, link_to, midday_lark, pick, picked, saturday_lark,
  sunday_lark, total, trip_431, wants_dinner,
}
import ./rules/samples { hours, search_for, with_return }

with test_tabs

const earlier = css(".week-earlier")
const later = css(".week-later")

fn weeks(tab: BrowserTab) -> List<Text> { tab.texts(css(".week")) }
fn dates(tab: BrowserTab) -> Text { "{tab.value("Leave on")} to {tab.value("Be home on")}" }

fn open_on_the_431_trip() -> BrowserTab {
  tab = open_tab(january_by_dinner)
  pick(tab, "inbound", sunday_lark)
  pick(tab, "outbound", early_lark)
  tab
}

// A link that picks those same four flights on other dates.
fn same_flights(leave_on: Str, home_on: Str) -> Text {
  link_to(search_for(:bos, :sfo, leave_on, home_on), picks: trip_431.return_first())
}

// This is the timetable's last weekend.
fn christmas() -> Text { same_flights("2099-12-25", "2099-12-27") }

test "she can take her flights on week by week, at the prices shown, and a reload keeps them" {
  set_time_limit(120s)
  tab = open_on_the_431_trip()
  tab.click("Itinerary")
  expect weeks(tab)
    == ["A week earlier Fri 8 Jan to Sun 10 Jan $448", "A week later Fri 22 Jan to Sun 24 Jan $452"]

  tab.click(later)
  expect dates(tab) == "2027-01-22 to 2027-01-24" and total(tab) == "Round trip $452"
  expect picked(tab) == [early_lark, sunday_lark]
  expect tab.texts(css(".aboard")).map(it => it.first_bytes(8)).join(", ")
    == "Lark 810, Lark 821, Lark 830, Lark 801"
  expect tab.texts(css(".week b")) == ["$431", "$417"] and tab.is_focused(later)

  tab.press("enter")
  expect dates(tab) == "2027-01-29 to 2027-01-31" and total(tab) == "Round trip $417"

  wait(1s)
  tab.reload()
  expect dates(tab) == "2027-01-29 to 2027-01-31" and total(tab) == "Round trip $417"
  tab.click("What more money buys")
  expect tab.is_checked("Keep my return")
}

test "a week that's over her budget is offered, and lifts only that" {
  set_time_limit(120s)
  tab = open_on_the_431_trip()
  tab.type("Most to pay, in $", "440")
  tab.click("Itinerary")
  expect tab.texts(css(".week b")) == ["$448", "$452"]
  tab.click(later)
  expect total(tab) == "Round trip $452" and tab.is_focused(later)
  expect tab.is_visible("The filters that ruled that trip out have been lifted.")
  expect tab.value("Most to pay, in $") == ""
  expect wants_dinner(tab) and tab.value("Least hours there") == "24"
}

test "a week that lands before her range, as the clocks go back, leaves her home by dinner" {
  set_time_limit(120s)
  october = search_for(:bos, :sfo, "2027-10-29", "2027-10-31")
  tab = open_tab(link_to(october, with_return(lands: hours("05:00", "18:00"))))
  pick(tab, "outbound", midday_lark)
  pick(tab, "inbound", saturday_lark)
  expect total(tab) == "Round trip $391"

  tab.click("Itinerary")
  tab.click(later)
  expect dates(tab) == "2027-11-05 to 2027-11-07" and total(tab) == "Round trip $383"
  expect picked(tab) == [midday_lark, "Sat 19:30 → Sun 04:47"]
  expect hours_set(tab) == ["by 18:00", "at least 24h"] and wants_dinner(tab)
}

test "moving a week changes no pin, and the pin leads back" {
  set_time_limit(120s)
  tab = open_on_the_431_trip()
  tab.click("Pin trip")
  tab.click("Itinerary")
  tab.click(later)
  tab.click("Close")
  expect tab.texts(css(".pin b")) == ["42h 19m there · $431"] and total(tab) == "Round trip $452"
  tab.click(css(".pin .show"))
  expect dates(tab) == "2027-01-15 to 2027-01-17" and total(tab) == "Round trip $431"
}

test "a red-eye keeps its days, her outbound stays first, and a budget that's met stays" {
  set_time_limit(120s)
  tab = open_tab(january_by_dinner)
  tab.type("Most to pay, in $", "390")
  pick(tab, "outbound", midday_lark)
  pick(tab, "inbound", saturday_lark)
  tab.click("Itinerary")
  expect total(tab) == "Round trip $385" and tab.texts(css(".week b")) == ["$389", "$387"]

  tab.click(later)
  expect dates(tab) == "2027-01-22 to 2027-01-24" and tab.value("Most to pay, in $") == "390"
  expect tab.texts(css(".legs section:last-child p"))[0] == "19:30 San Francisco Sat 23 Jan, UTC−8"
  tab.click("Close")
  tab.click("What more money buys")
  expect tab.is_checked("Keep my outbound")
}

test "a week past the end of the timetable isn't available, and clicking it changes nothing" {
  set_time_limit(120s)
  tab = open_tab(christmas())
  tab.click("Itinerary")
  shown: List<Text> = [
    "A week earlier Fri 18 Dec to Sun 20 Dec $427",
    "A week later Fri 1 Jan to Sun 3 Jan not available",
  ]
  expect weeks(tab) == shown and tab.is_disabled(later) and not tab.is_disabled(earlier)

  tab.hover(later)
  tab.pointer_down()
  tab.pointer_up()
  wait(1s)
  expect weeks(tab) == shown and total(tab) == "Round trip $465" and tab.address() == christmas()
}

test "by keys alone, she can go to the last week and back without losing the focus" {
  set_time_limit(120s)
  tab = open_tab(same_flights("2099-12-18", "2099-12-20"))
  tab.press_in("Itinerary", "enter")
  for key in ["tab", "tab", "space", "enter"] { tab.press(key) }
  expect total(tab) == "Round trip $465" and tab.is_focused(later)

  for key in ["shift+tab", "enter", "escape"] { tab.press(key) }
  expect dates(tab) == "2099-12-18 to 2099-12-20" and total(tab) == "Round trip $427"
  expect picked(tab) == [early_lark, sunday_lark] and tab.is_focused("Itinerary")
}

test "when a clock change moves her day home, the button and the search both have the new day" {
  search = search_for(:dxb, :lhr, "2027-03-19", "2027-03-22")
  tab = open_tab(link_to(search, picks: ["Fri 07:45 → Fri 11:29", "Sun 13:40 → Mon 00:36"]))
  tab.click("Itinerary")
  expect weeks(tab)[1] == "A week later Fri 26 Mar to Sun 28 Mar $655"
  tab.click(later)
  expect dates(tab) == "2027-03-26 to 2027-03-28" and total(tab) == "Round trip $655"
  expect weeks(tab)[0] == "A week earlier Fri 19 Mar to Mon 22 Mar $634"
}

test "on a small phone, both weeks are in sight and hold their words" {
  tab = open_tab(christmas())
  tab.resize(320, 640)
  tab.click("Itinerary")
  buttons = tab.bounding_boxes(css(".week"))
  expect buttons.size == 2
  for it in buttons {
    expect 0.0 <= it.x and it.x + it.width <= 320.0 and 0.0 <= it.y and it.y + it.height <= 640.0
  }

  expect not tab.overflows_horizontally(role(:dialog))
    and not tab.overflows_horizontally(css(".week"))
}
