// These need a real layout or real fields, so they run in Chromium.
import test_tabs { css, open_blank_tab, open_tab, role }
import ./driving {
  RoundTrip, evening_nonstop, link_to, pick, prices, red_eye, store_pins, sunday_nonstop, tally,
  three_months_away, trip_455, trip_591,
}
import ./rules/samples { figures, search_for }

with test_tabs

test "a flight's bar starts and ends under its local times on the two rulers" {
  tab = open_tab("/")
  tab.set_reduced_motion(true)
  tab.click("Nonstop")
  boston = tab.bounding_box(css("#outbound .ruler:first-child .tick", text: "09:00")).x
  san_francisco = tab.bounding_box(css("#outbound .ruler:last-child .tick", text: "09:00")).x
  minute = (san_francisco - boston) / 180.0

  // It leaves at 07:35 and lands at 11:16.
  bar = tab.bounding_boxes(css("#outbound .flight"))[0]
  expect (bar.x - (boston - 85.0 * minute)).abs() < 1.0
  expect (bar.x + bar.width - (san_francisco + 136.0 * minute)).abs() < 1.0
}

test "on a phone, she can start with the return and is taken on to the outbound" {
  tab = open_tab("/")
  tab.resize(390, 800)
  tab.click("Filters (1)")
  tab.click("Nonstop")
  tab.click("See the journeys")
  tab.click(role(:tab, "Return"))
  pick(tab, "inbound", sunday_nonstop)
  expect prices(tab, "inbound").is_empty() and prices(tab, "outbound").has("$591")

  pick(tab, "outbound", evening_nonstop)
  tab.click("Pin trip")
  expect tab.is_visible("34h 34m in San Francisco")
  expect not tab.overflows_horizontally(css("html"))
}

test "on a phone, the dinner switch is in sight without opening the filters" {
  tab = open_tab("/")
  tab.resize(320, 640)
  dinner = tab.bounding_box(css(".dinner"))
  expect dinner.y >= 0.0 and dinner.y + dinner.height <= tab.bounding_box(css(".dock")).y
  tab.click("Home by Sunday dinner Land by 18:00")
  expect tally(tab, "outbound") == (30, 15_357)
}

const nine_days_away = RoundTrip {
  search: search_for(:syd, :sfo, "2027-03-22", "2027-03-31"),
  outbound: "Mon 11:15 → Mon 06:51",
  inbound: "Mon 22:35 → Wed 07:33",
}

test "a small phone opens with the first journey's times and price in sight" {
  set_time_limit(120s)
  tab = open_blank_tab()
  if each(false, true) { tab.add_touch_screen() }
  tab.resize(320, 640)

  // The links have picks, or the longest day's name and prices, all of which take more lines.
  tab.visit(
    each(
      "/",
      link_to(picks: [sunday_nonstop, evening_nonstop]),
      link_to(search_for(:bos, :syd, "2027-03-22", "2027-03-31")),
      link_to(nine_days_away.search, picks: nine_days_away.return_first()),
    )
  )
  row = tab.bounding_box(css("#outbound li:first-child .headline"))
  expect 0.0 <= row.y and row.y + row.height <= tab.bounding_box(css(".dock")).y
}

test "on a phone, two pins' prices and times there are in sight at once" {
  set_time_limit(120s)
  tab = open_blank_tab()
  if each(false, true) { tab.add_touch_screen() }
  tab.resize(390, 800)
  tab.visit("/")
  pins: List<RoundTrip> = each([trip_455, trip_591], [nine_days_away, three_months_away, trip_591])
  store_pins(tab, pins)
  list = tab.bounding_box(css(".pin-board ul"))
  crosses = tab.bounding_boxes(css(".pin button.icon"))
  for figures in tab.bounding_boxes(css(".pin b"))[..2] {
    expect list.x <= figures.x and figures.x + figures.width <= list.x + list.width
    expect not crosses.any(it => it.overlaps(figures))
  }

  expect not tab.overflows_horizontally(css("html")) and tab.is_visible("Compare")
}

test "a date can be typed a key at a time" {
  set_time_limit(120s)
  tab = open_tab("/")
  tab.focus("Leave on")
  for digit in "12242027".chars { tab.press("{digit}") }
  expect tab.value("Leave on") == "2027-12-24" and tab.value("Be home on") == "2027-12-26"
  expect tab.texts(css(".days [aria-pressed=true] small")) == ["Fri 24 Dec", "Sun 26 Dec"]
}

test "the ribbon gives the stay and its nights their share of the trip" {
  tab = open_tab(link_to(picks: [evening_nonstop, sunday_nonstop]))
  minute = tab.bounding_box(css(".ribbon")).width / (46.0 * 60.0 + 53.0)
  minutes =
    tab.bounding_boxes(css(".ribbon .sky, .ribbon .night")).map(it => (it.width / minute).round())
  expect minutes == [34.0 * 60.0 + 34.0, 540.0, 540.0]
}

test "on a small phone, the nearby days' dates don't run into each other" {
  tab = open_tab(link_to(search_for(:den, :ktm, "2027-03-12", "2027-03-20")))
  tab.resize(320, 640)
  expect not tab.overflows_horizontally(css("#outbound .days button"))
}

test "on a small phone, the nearby days stand clear of the word before them" {
  (leg, list) = each(("Outbound", "outbound"), ("Return", "inbound"))
  tab = open_tab("/")
  tab.resize(320, 640)
  tab.click(role(:tab, leg))
  word = tab.bounding_box(css("#{list} .days > small"))
  first_day = tab.bounding_boxes(css("#{list} .days button"))[0]
  expect not tab.overflows_horizontally(css("#{list} .days > small"))
  expect first_day.x - (word.x + word.width) >= 6.0
}

test "at the narrow end of every layout, the days, the rows and the bar hold their words" {
  set_time_limit(120s)
  tab = open_tab(
    each(
      link_to(search_for(:bos, :syd, "2027-03-22", "2027-03-29")),
      link_to(picks: [red_eye, evening_nonstop]),
    )
  )
  for width in [320, 360, 390, 832, 1120] {
    tab.resize(width, 800)
    for part in ["html", ".days button", ".headline", ".notes", ".trip-bar", ".slot"] {
      expect (width, part, tab.overflows_horizontally(css(part))) == (width, part, false)
    }
  }
}
