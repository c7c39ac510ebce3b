import random
import test_tabs { BrowserTab, css, in_row, open_tab }
import ./driving {
  RoundTrip, early_lark, evening_nonstop, hours_set, january_at_any_hour, link_to, midday_lark,
  morning_nonstop, pick, picked, red_eye, saturday_lark, store_ids, store_pins, sunday_lark,
  sunday_nonstop, toggle_dinner, total, trip_385, trip_407, trip_431, trip_455, trip_591,
  wants_dinner,
}
import ./rules/samples { hours, january, three_days_in_new_york, with_return }

with test_tabs

const red_eye_pin = "25h 09m there · $455 Leave Fri 17:50, home Sun 07:18"
const sunday_pin = "34h 34m there · $591 Leave Fri 17:50, home Sun 16:43"

fn open_with_two_pins() -> BrowserTab {
  tab = open_tab("/")
  tab.click("Nonstop")
  pick(tab, "outbound", evening_nonstop)
  pick(tab, "inbound", red_eye)
  tab.click("Pin trip")
  pick(tab, "inbound", sunday_nonstop)
  tab.click("Pin trip")
  tab
}

fn pinned(tab: BrowserTab) -> List<Text> { tab.texts(css(".pin .show")) }

test "pinned pairs show the hours at the destination, and outlast a reload" {
  tab = open_with_two_pins()
  expect pinned(tab) == [red_eye_pin, sunday_pin]
  tab.click("Unpin")
  tab.reload()
  expect pinned(tab) == [red_eye_pin]
}

test "unpinning can be undone, and that never pins a trip twice" {
  tab = open_with_two_pins()
  tab.click("Unpin the $591 trip")
  expect pinned(tab) == [red_eye_pin]
  if each(true, false) { tab.click("Pin trip") }
  tab.click("Undo")
  expect pinned(tab) == [red_eye_pin, sunday_pin]
}

test "unpinning a second trip leaves the first one's Undo" {
  tab = open_tab("/")
  store_pins(tab, [trip_455, trip_591])
  tab.click("Unpin the $591 trip")
  tab.click("Unpin the $455 trip")
  expect tab.count("Undo") == 2
}

test "in any order of unpinning and undoing, every trip can be got back" {
  set_time_limit(120s)
  var rng = random.new(each(0..6))
  tab = open_tab("/")
  tab.click("Nonstop")
  store_pins(tab, [trip_455, trip_591, RoundTrip { ..trip_591, outbound: morning_nonstop }])
  all = pinned(tab).sorted()

  var gone = 0
  for _ in 0..8 {
    if gone == 0 or (gone < 3 and rng.below(3) > 0) {
      tab.press_in(css(".pin:nth-child({1 + rng.below(3 - gone)}) button.icon"), "enter")
      gone += 1
    } else {
      undo_the_latest(tab)
      gone -= 1
    }

    expect pinned(tab).size == 3 - gone
  }

  for _ in 0..gone { undo_the_latest(tab) }
  expect pinned(tab).sorted() == all
}

fn undo_the_latest(tab: BrowserTab) {
  tab.press("f8")
  tab.press("enter")
}

test "a pin from another search says so, and leads back to it" {
  tab = open_with_two_pins()
  tab.type("Destination", "jfk")
  expect pinned(tab)[0] == "25h 09m there · $455 BOS–SFO, Fri 5 Mar to Sun 7 Mar"
  tab.click(pinned(tab)[0])
  expect tab.value("Destination") == "sfo" and picked(tab) == [evening_nonstop, red_eye]
}

test "a pin that the filters rule out says so, and showing it makes room for it" {
  tab = open_with_two_pins()
  tab.type("Most to pay, in $", "500")
  expect pinned(tab) == [red_eye_pin, "34h 34m there · $591 Outside your filters"]
  tab.click(pinned(tab)[1])
  expect picked(tab) == [evening_nonstop, sunday_nonstop] and tab.value("Most to pay, in $") == ""
}

test "showing a pin that's over the budget leaves her home by dinner" {
  tab = open_tab("/")
  store_pins(tab, [trip_591])
  toggle_dinner(tab)
  tab.type("Most to pay, in $", "500")
  tab.click(css(".pin .show"))
  expect tab.value("Most to pay, in $") == "" and wants_dinner(tab)
}

test "a pin outside her landing range turns the dinner switch off only if it misses dinner" {
  set_time_limit(120s)
  (range, price, landing, is_on) = each(
    (hours("08:00", "18:00"), "$385", "Land at BOS by 18:00", true),
    (hours(to: "12:00"), "$431", "Land at BOS by 18:00", true),
    (hours("08:00", "18:00"), "$431", "Land at BOS 08:00 to 18:00", true),
    (hours("08:00", "18:00"), "$407", "Land at BOS any time", false),
    (hours("14:00", "20:00"), "$385", "Land at BOS any time", false),
  )
  tab = open_tab(link_to(january, with_return(lands: range)))
  store_pins(tab, [trip_385, trip_431, trip_407])
  tab.click(css(".pin .show", showing: price))
  expect tab.texts(css("p.reading"))[3..] == [landing, "Time there at least 24h"]
  expect wants_dinner(tab) == is_on and total(tab) == "Round trip {price}"
}

test "clicking a pin makes the return her first pick" {
  set_time_limit(120s)
  tab = open_tab(january_at_any_hour)
  pick(tab, "outbound", early_lark)
  pick(tab, "inbound", sunday_lark)
  tab.click("Pin trip")
  tab.click("What more money buys")
  expect tab.is_checked("Keep my outbound")

  tab.click("Close")
  tab.click(css(".pin .show"))
  expect total(tab) == "Round trip $431"
  tab.click("What more money buys")
  expect tab.is_checked("Keep my return")
}

test "closing the comparison changes nothing, but showing a pin from it lifts what it breaks" {
  set_time_limit(120s)
  tab = open_tab(link_to(january, with_return(lands: hours("08:00", "18:00"))))
  store_pins(tab, [trip_385])
  tab.click("Compare")
  tab.click("Close")
  expect tab.is_focused("Compare") and picked(tab).is_empty()
  expect hours_set(tab) == ["08:00 to 18:00", "at least 24h"]

  tab.click("Compare")
  tab.click("Show")
  expect picked(tab) == [midday_lark, saturday_lark] and total(tab) == "Round trip $385"
  expect hours_set(tab) == ["by 18:00", "at least 24h"] and wants_dinner(tab)
}

test "two tabs share their pins, and neither undoes the other's change" {
  (first, second) = (open_with_two_pins(), open_tab("/"))
  first.click("Unpin the $591 trip")
  second.click("Unpin the $455 trip")
  first.click("Undo")
  expect pinned(first) == [sunday_pin] and pinned(second) == [sunday_pin]
}

test "saved pins that are damaged or repeated are passed over" {
  tab = open_tab("/")
  store_ids(tab, ["junk", trip_591.id(), trip_591.id()])
  expect pinned(tab) == [sunday_pin]
}

test "a saved pin that waits three days in New York is passed over" {
  tab = open_tab("/")
  store_ids(tab, [three_days_in_new_york(), trip_591.id()])
  expect pinned(tab) == [sunday_pin]
}

test "the comparison has each pin's figures, marks the best and sorts by any of them" {
  tab = open_with_two_pins()
  tab.click("Compare")
  cheap: List<Text> = ["25h 09m", "15h 29m", "12h 19m", "$455"]
  long: List<Text> = ["34h 34m", "16h 34m", "12h 19m", "$591"]
  expect tab.texts(css("td .figure")) == cheap + long
  expect tab.texts(css(".best")) == ["12h 19m", "$455", "34h 34m", "16h 34m", "12h 19m"]

  tab.click(css("th button", text: "Time there"))
  tab.click(css("th button", text: "Time there"))
  expect tab.texts(css("td .figure")) == long + cheap

  tab.click(in_row("$455", "Show"))
  expect picked(tab) == [evening_nonstop, red_eye] and tab.count(css("dialog")) == 0
}
