import test_tabs { css, open_tab }
import ./driving {
  evening_nonstop, hours_set, link_to, list_sizes, morning_nonstop, pick, picked, red_eye,
  suggestions, sunday_nonstop, tally, toggle_dinner, total, wants_dinner,
}
import ./rules/filters { Filters, LegHours }
import ./rules/samples { a_day_there_and_dinner, hours, january, with_return }

with test_tabs

test "the page opens asking for a day at the destination, so a pick narrows the other list" {
  tab = open_tab("/")
  expect (tally(tab, "outbound"), tally(tab, "inbound")) == ((60, 32_528), (55, 29_353))
  pick(tab, "inbound", red_eye)
  expect (tally(tab, "outbound"), tally(tab, "inbound")) == ((19, 9460), (55, 29_353))
}

test "each switch reprices both lists" {
  set_time_limit(120s)
  (label, outbound, inbound) = each(
    ("Nonstop", (2, 905), (2, 1036)),
    ("Up to 1", (23, 10_635), (25, 11_847)),
    ("No overnight waits", (30, 15_353), (31, 16_660)),
    ("One airline throughout", (22, 10_198), (25, 11_849)),
    ("Home by Sunday dinner Land by 18:00", (30, 15_357), (33, 16_899)),
    ("Clear filters", (76, 37_146), (76, 39_913)),
  )
  tab = open_tab("/")
  tab.click(label)
  expect (tally(tab, "outbound"), tally(tab, "inbound")) == (outbound, inbound)
}

test "each slider and the budget reprice both lists" {
  set_time_limit(120s)
  (label, typed, outbound, inbound) = each(
    ("Leave BOS, earliest", "1020", (13, 6620), (30, 17_213)),
    ("Land at SFO, latest", "720", (33, 18_443), (55, 29_399)),
    ("Leave SFO, latest", "720", (36, 19_748), (17, 9346)),
    ("Land at BOS, latest", "1080", (30, 15_357), (33, 16_899)),
    ("Most to pay, in $", "450", (11, 4743), (8, 3370)),
  )
  tab = open_tab("/")
  tab.type(label, typed)
  expect (tally(tab, "outbound"), tally(tab, "inbound")) == (outbound, inbound)
}

test "a budget that's emptied is lifted" {
  tab = open_tab("/")
  tab.type("Most to pay, in $", "450")
  tab.type("Most to pay, in $", "")
  expect tally(tab, "outbound") == (60, 32_528)
}

test "the dinner switch and its slider follow each other" {
  tab = open_tab("/")
  toggle_dinner(tab)
  expect tab.value("Land at BOS, latest") == "1080"
  expect tab.texts(css(".reading")).has("Land at BOS by 18:00")
  tab.type("Land at BOS, latest", "1110")
  expect not wants_dinner(tab)
  tab.click("Clear filters")
  expect tab.value("Land at BOS, latest") == "1440"
}

test "the dinner switch moves the end of her range for landing, and keeps its start" {
  tab = open_tab(link_to(january, with_return(lands: hours("14:00", "20:00"))))
  toggle_dinner(tab)
  expect hours_set(tab) == ["14:00 to 18:00", "at least 24h"]
  expect list_sizes(tab) == (30, 14) and total(tab) == "Trips from $395"
  toggle_dinner(tab)
  expect hours_set(tab) == ["from 14:00", "at least 24h"]
}

test "the dinner switch drops a start that's after dinner" {
  tab = open_tab(link_to(january, with_return(lands: hours(from: "19:00"))))
  toggle_dinner(tab)
  expect hours_set(tab) == ["by 18:00", "at least 24h"]
  expect list_sizes(tab) == (30, 33) and total(tab) == "Trips from $385"
}

test "a filter sets the later pick aside, and gives it back when it's loosened" {
  tab = open_tab("/")
  pick(tab, "inbound", red_eye)
  pick(tab, "outbound", evening_nonstop)
  tab.type("Least hours there", "26")
  expect picked(tab) == [red_eye]
  expect tab.has_text(css(".set-aside"), "Your Fri 17:50 outbound no longer fits.")

  tab.type("Least hours there", "25")
  expect picked(tab) == [evening_nonstop, red_eye] and tab.count(css(".set-aside")) == 0

  tab.type("Least hours there", "26")
  tab.click("Forget it")
  tab.type("Least hours there", "25")
  expect picked(tab) == [red_eye]
}

test "a pick that was set aside doesn't come back once she has picked again" {
  tab = open_tab("/")
  pick(tab, "inbound", sunday_nonstop)
  tab.type("Land at BOS, latest", "720")
  pick(tab, "outbound", evening_nonstop)
  tab.click("Clear filters")
  expect picked(tab) == [evening_nonstop]
}

test "when nothing fits, each suggestion has the price that it leads to" {
  tab = open_tab("/")
  tab.click("Nonstop")
  tab.type("Most to pay, in $", "400")
  expect suggestions(tab) == ["Allow more stops, from $371", "Pay more, from $450"]
  tab.click("Pay more, from $450")
  expect total(tab) == "Trips from $450" and tab.count(css(".no-trips")) == 0
}

// No return leaves San Francisco then.
const small_hours = hours("01:00", "02:00")
const small_hours_and_dinner = with_return(leaves: small_hours, lands: hours(to: "18:00"))

test "when her hours for the return leave nothing, there's a suggestion that keeps dinner" {
  set_time_limit(120s)
  lands = each(hours(to: "18:00"), hours("08:00", "12:00"))
  tab = open_tab(link_to(january, with_return(leaves: small_hours, lands: lands)))
  expect suggestions(tab)
    == ["Fly home at any time before dinner, from $385", "Fly home at any time, from $385"]

  tab.click("Fly home at any time before dinner, from $385")
  expect wants_dinner(tab) and hours_set(tab) == ["by 18:00", "at least 24h"]
  expect list_sizes(tab) == (30, 33)
}

test "keeping dinner is offered by its price, and only if the switch is on and it finds a trip" {
  set_time_limit(120s)
  (filters, offered) = each(
    (
      Filters { ..small_hours_and_dinner, outbound: LegHours { leaves: hours(from: "18:00") } },
      "Fly home at any time, from $407; Fly home at any time before dinner, from $431",
    ),
    (
      Filters { ..a_day_there_and_dinner, min_hours_there: 48 },
      "Accept less time there, from $353; Fly home at any time, from $443",
    ),
    (with_return(leaves: small_hours), "Fly home at any time, from $385"),
  )
  tab = open_tab(link_to(january, filters))
  expect suggestions(tab).join("; ") == offered
}

test "the filters' button counts the return's hours once, dinner and all" {
  tab = open_tab(link_to(january, small_hours_and_dinner))
  tab.resize(390, 800)
  expect tab.is_visible("Filters (2)")
}

test "the filters' button counts every filter, and each leg's two ranges once" {
  set_time_limit(120s)
  every_filter = Filters {
    outbound: LegHours { leaves: hours(from: "06:00"), lands: hours(to: "20:00") },
    inbound: LegHours { leaves: hours(from: "06:00"), lands: hours(to: "18:00") },
    max_stops: 1,
    avoids_overnight: true,
    needs_one_airline: true,
    min_hours_there: 24,
    budget: 600,
  }

  tab = open_tab(link_to(january, every_filter))
  tab.resize(390, 800)
  expect wants_dinner(tab)
  tab.click("Filters (7)")
  tab.click("Clear filters")
  tab.click("See the journeys")
  expect tab.is_visible("Filters (0)")
}

test "a suggestion has the lowest price that it allows, even if dearer picks were set aside" {
  tab = open_tab("/")
  tab.click("Nonstop")
  pick(tab, "inbound", sunday_nonstop)
  tab.type("Most to pay, in $", "300")
  expect suggestions(tab) == ["Pay more, from $450, or from $586 with your return"]
}

test "a suggestion says what the picks that it brings back will cost" {
  tab = open_tab(link_to(picks: [sunday_nonstop, evening_nonstop]))
  tab.type("Most to pay, in $", "300")
  expect suggestions(tab) == ["Pay more, from $371, or $591 with your picks"]
}

test "whatever was picked, a suggestion ends with the price that the bar then has" {
  set_time_limit(120s)
  picks: List<Text> = each(
    [],
    [evening_nonstop],
    [sunday_nonstop],
    [sunday_nonstop, evening_nonstop],
    [morning_nonstop, red_eye],
  )
  (field, too_strict) = each(("Most to pay, in $", "300"), ("Least hours there", "70"))
  tab = open_tab(link_to(picks: picks))
  tab.click("Nonstop")
  tab.type(field, too_strict)
  promised = last_price(suggestions(tab)[0])
  tab.click(css(".no-trips button"))
  expect promised is not none and promised == last_price(total(tab))
}

fn last_price(text: Str) -> Int? { text.cut_last('$').1?.cut(' ').0.to_int() }

test "the page says whether it's the filters or the days that leave no trip" {
  tab = open_tab("/")
  tab.type("Least hours there", "70")
  tab.type("Most to pay, in $", "1")
  tab.click("Clear them all")
  expect tally(tab, "inbound") == (76, 39_913)

  // Thanks to the date line, Sydney can just be done by Sunday.
  tab.type("Destination", "syd")
  expect tab.count(css(".no-trips")) == 0
  tab.type("Be home on", "2027-03-06")
  expect tab.is_visible("There's no way there and back on these days")
}
