import test_tabs { BrowserTab, css, open_tab, role, wait }
import ./driving {
  early_lark, evening_nonstop, january_by_dinner, link_to, midday_lark, pick, picked, saturday_lark,
  sunday_lark, sunday_nonstop, tally, total, wants_dinner,
}
import ./rules/filters { Filters }
import ./rules/samples { a_day_there_and_dinner, both_days, figures, january, search_for }
import ./rules/steps { Counting }
import ./rules/weighing { Weighing }

with test_tabs

const opener = "What more money buys"
const earlier = "Could leave a day earlier"
const later = "Could be home a day later"

fn steps(tab: BrowserTab) -> List<Text> {
  tab.texts(css(".cost, .time-there")).chunks(2).map(figures => figures.join(" "))
}

const january_steps: List<Text> = [
  "$385 26h 34m", "$389 32h 04m", "$427 36h 49m", "$431 42h 19m",
  "$506 42h 48m", "$516 42h 54m", "$527 44h 39m", "$564 44h 49m",
]

test "each step shows its journeys and figures, and what it adds to the one before" {
  tab = open_tab(january_by_dinner)
  tab.click(opener)
  expect steps(tab) == january_steps
  expect tab.texts(css(".way"))[2..4]
    == ["Fri 06:25 → Fri 11:26 Lark · DEN 37m", "Sat 19:30 → Sun 05:47 Lark · DEN 51m"]
  expect tab.texts(css(".traveling"))[1] == "15h 18m"
  expect tab.texts(css(".adds"))[..5] == [
    "The cheapest",
    "+$4 for +5h 30m $1 an hour",
    "+$38 for +4h 45m $8 an hour",
    "+$4 for +5h 30m $1 an hour",
    "+$75 for +29m $156 an hour",
  ]
}

test "the steps keep to her budget, and say so when no trip fits" {
  set_time_limit(120s)
  tab = open_tab(january_by_dinner)
  tab.type("Most to pay, in $", "430")
  tab.click(opener)
  expect steps(tab) == january_steps[..3]

  tab.click("Close")
  tab.type("Most to pay, in $", "360")
  tab.click(opener)
  expect steps(tab).is_empty() and tab.has_text(css(".summary"), "No trip fits")
}

test "choosing a step closes the steps and picks both its journeys" {
  tab = open_tab(january_by_dinner)
  tab.click(opener)
  tab.click("Choose the $431 trip")
  expect tab.count(role(:dialog)) == 0 and picked(tab) == [early_lark, sunday_lark]
  expect total(tab) == "Round trip $431"
}

test "pinning a step changes no pick, and the step shows that it's pinned" {
  set_time_limit(120s)
  tab = open_tab(january_by_dinner)
  pick(tab, "inbound", sunday_lark)
  tab.click(opener)
  tab.click("Pin the $431 trip")
  tab.click("Close")
  expect tab.texts(css(".pin b")) == ["42h 19m there · $431"] and picked(tab) == [sunday_lark]

  tab.click(opener)
  expect tab.count("Pinned the $431 trip") == 1 and tab.count("Pin the $427 trip") == 1
}

test "a link from before the steps opens as it did, counting all hours on its own days" {
  // This is january_by_dinner, letter for letter as the page wrote it then.
  old_link =
    "/?trip=bos.sfo.2027-01-15.2027-01-17&picks=&filters=0-1440.0-1440.0-1440.0-1080.any.n.n.24.any"
  tab = open_tab(old_link)
  expect wants_dinner(tab) and tab.value("Least hours there") == "24"
  tab.click(opener)
  expect tab.texts(css(".options [aria-pressed=true]")) == ["All hours"]
  expect tab.texts(css(".options label")) == [earlier, later]
  expect not tab.is_checked(earlier) and not tab.is_checked(later)
  wait(1s)
  expect tab.address() == old_link
}

test "waking hours decide the steps and outlast a reload, but pins and rows count all hours" {
  set_time_limit(120s)
  waking: List<Text> = [
    "$385 17h 34m", "$389 23h 04m", "$431 25h 34m", "$527 26h 39m", "$564 26h 49m",
  ]
  tab = open_tab(january_by_dinner)
  tab.click(opener)
  tab.click("Waking hours")
  expect steps(tab) == waking and tab.texts(css(".adds"))[2] == "+$42 for +2h 30m $17 an hour"

  tab.click("Pin the $431 trip")
  tab.click("Close")
  expect tab.texts(css(".pin b")) == ["42h 19m there · $431"] and picked(tab).is_empty()
  expect tab.texts(css("#outbound .there"))[0] == "26h 34m there"

  wait(1s)
  tab.reload()
  tab.click(opener)
  expect steps(tab) == waking
}

test "her return is kept each time the steps open, and unticking that changes no pick" {
  tab = open_tab(january_by_dinner)
  pick(tab, "inbound", sunday_lark)
  for _ in 0..2 {
    tab.click(opener)
    expect steps(tab) == ["$427 36h 49m", "$431 42h 19m", "$604 42h 29m"]
    expect tab.is_checked("Keep my return")
    tab.click("Keep my return")
    expect steps(tab) == january_steps
    tab.click("Close")
    expect picked(tab) == [sunday_lark]
  }
}

test "a step on another date is marked, and choosing it moves the search but no filter" {
  tab = open_tab(january_by_dinner)
  tab.type("Most to pay, in $", "360")
  tab.click(opener)
  tab.click(earlier)
  expect steps(tab) == ["$356 56h 04m"]
  expect tab.texts(css(".way")) == [
    "Other date: Thu 14 Jan Thu 06:25 → Thu 11:26 Lark · DEN 37m",
    "Sat 19:30 → Sun 05:47 Lark · DEN 51m",
  ]

  tab.click("Choose the $356 trip")
  expect tab.value("Leave on") == "2027-01-14" and tab.value("Be home on") == "2027-01-17"
  expect picked(tab) == ["Thu 06:25 → Thu 11:26", saturday_lark]
  expect total(tab) == "Round trip $356"
  expect tab.value("Most to pay, in $") == "360" and wants_dinner(tab)
}

test "the day boxes outlast a reload, and neither they nor a pin change the lists or the bar" {
  set_time_limit(120s)
  tab = open_tab(january_by_dinner)
  lists = (tally(tab, "outbound"), tally(tab, "inbound"))
  tab.click(opener)
  tab.click(earlier)
  tab.click(later)
  wide = steps(tab)
  expect wide.size == 9
  expect [wide[0], wide[3], wide[8]] == ["$353 32h 04m", "$357 90h 19m", "$475 92h 49m"]
  expect tab.texts(css(".way"))[6..8] == [
    "Other date: Thu 14 Jan Thu 06:25 → Thu 11:26 Lark · DEN 37m",
    "Other date: Mon 18 Jan Mon 05:45 → Mon 16:12 Lark · DEN 1h 01m",
  ]

  tab.click("Pin the $357 trip")
  tab.click("Close")
  expect total(tab) == "Trips from $385"
  expect (tally(tab, "outbound"), tally(tab, "inbound")) == lists

  wait(1s)
  tab.reload()
  pick(tab, "inbound", sunday_lark)
  tab.click(opener)
  expect tab.is_checked(earlier) and tab.is_checked(later)
  expect steps(tab) == ["$398 66h 19m", "$519 66h 29m"]
}

test "her first side stays first, even if the step's dates leave that pick behind" {
  tab = open_tab(link_to(january, a_day_there_and_dinner, weighing: both_days))
  pick(tab, "outbound", early_lark)
  pick(tab, "inbound", sunday_lark)
  tab.click(opener)
  tab.click("Keep my outbound")
  tab.click("Choose the $357 trip")
  tab.click(opener)
  expect tab.is_checked("Keep my outbound")
}

test "a pick that's set aside isn't kept, and doesn't make its side first" {
  tab = open_tab(january_by_dinner)
  pick(tab, "outbound", evening_nonstop)
  tab.type("Most to pay, in $", "430")
  tab.click(opener)
  expect tab.texts(css(".options label")) == [earlier, later] and steps(tab) == january_steps[..3]
  tab.click("Choose the $389 trip")
  tab.click(opener)
  expect tab.is_checked("Keep my return")
}

test "the step that beats her trip is marked, and nothing beats it once she has chosen it" {
  set_time_limit(120s)
  tab = open_tab(january_by_dinner)
  pick(tab, "inbound", sunday_lark)
  tab.click(css("#outbound .price", text: "$505"))
  expect picked(tab) == ["Fri 06:00 → Fri 14:57", sunday_lark]
  tab.click(opener)
  expect tab.texts(css("tr:has(.better) .cost")) == ["$431"]
  expect tab.texts(css(".verdict"))
    == ["Your trip is $505 for 38h 48m. With the $431 step, you'd save $74 and gain 3h 31m."]

  // She's awake from 14:57 to 22:00 on Friday, and for all 15 hours of Saturday.
  tab.click("Waking hours")
  expect tab.has_text(css(".verdict"), "Your trip is $505 for 22h 03m.")

  tab.click("Choose the $431 trip")
  expect total(tab) == "Round trip $431"
  tab.click(opener)
  expect tab.is_checked("Keep my return") and tab.is_visible("Nothing here beats your trip.")
  expect tab.count(css(".better")) == 0
}

test "the verdict doesn't mention saving nothing" {
  set_time_limit(120s)
  tab = open_tab(january_by_dinner)
  pick(tab, "inbound", sunday_lark)
  pick(tab, "outbound", "Fri 18:20 → Fri 23:26")
  tab.click(opener)
  expect tab.texts(css(".verdict b")) == ["With the $431 step, you'd gain 12h."]
}

test "nor does it mention gaining nothing" {
  set_time_limit(120s)
  tab = open_tab(january_by_dinner)
  pick(tab, "outbound", midday_lark)
  pick(tab, "inbound", "Sat 19:30 → Sun 12:37")
  tab.click(opener)
  expect tab.texts(css(".verdict b")) == ["With the $385 step, you'd save $4."]
}

test "the chart draws each step and her trip to scale, and picks out the best value" {
  // Her two nonstops give 34h 34m.
  tab = open_tab(link_to(january, a_day_there_and_dinner, [sunday_nonstop, evening_nonstop]))
  tab.set_reduced_motion(true)
  tab.click(opener)
  tab.click("Keep my return")
  expect tab.count(css(".dot")) == 8 and tab.count(css(".dot.bargain")) == 2
  expect tab.texts(css(".legend span")) == ["Best value: $1 an extra hour", "Your trip"]

  // The chart spans 18h 15m and $179. The third step is 10h 15m and $42 past the first.
  (plot, third) = (tab.bounding_box(css(".plot")), tab.bounding_boxes(css(".dot"))[2])
  expect (third.x + third.width / 2.0 - (plot.x + plot.width * 615.0 / 1095.0)).abs() < 1.0
  expect (third.y + third.height / 2.0 - (plot.y + plot.height * 137.0 / 179.0)).abs() < 1.0

  hers = tab.bounding_box(css(".ring"))
  expect (hers.x + hers.width / 2.0 - (plot.x + plot.width * 480.0 / 1095.0)).abs() < 1.0
}

test "the steps can be opened, weighed, pinned and chosen by keys alone" {
  tab = open_tab(january_by_dinner)
  tab.press_in(opener, "enter")
  tab.press("escape")
  expect tab.count(role(:dialog)) == 0 and tab.is_focused(opener)

  for key in ["enter", "tab", "tab", "enter", "tab", "space"] { tab.press(key) }
  expect tab.texts(css(".options [aria-pressed=true]")) == ["Waking hours"]
  expect tab.is_checked(earlier)

  for key in ["space", "tab", "tab"] { tab.press(key) }
  expect tab.attribute(css(":focus"), "aria-label") == "Steps, cheapest first"

  for key in ["tab", "tab", "enter"] { tab.press(key) }
  expect tab.is_focused("Pinned the $385 trip")

  for key in ["tab", "enter"] { tab.press(key) }
  expect total(tab) == "Round trip $389" and tab.is_focused(opener)
}

// No route had more steps in that week.
fn twenty_steps(counting: Counting) -> Text {
  search = search_for(:del, :ord, "2027-01-18", "2027-01-22")
  link_to(search, Filters {}, weighing: Weighing { ..both_days, counting })
}

test "Tab reaches every step of a long list, and keeps it in sight" {
  set_time_limit(120s)
  (width, height) = each((1280, 600), (320, 640))
  tab = open_tab(twenty_steps(:all_hours))
  tab.resize(width, height)
  tab.click(opener)
  tab.press_in(later, "tab")
  var reached = Set<Text?>()
  for _ in 0..40 {
    tab.press("tab")
    button = tab.bounding_box(css(".uses :focus"))
    expect 0.0 <= button.y and button.y + button.height <= F64(height)
    _ = reached.add(tab.attribute(css(":focus"), "aria-label"))
  }

  expect reached.size == 40
}

test "at any width, the steps fit the window and hold their words" {
  set_time_limit(120s)
  tab = open_tab(twenty_steps(:waking_hours))
  tab.click(css("#inbound li:first-child button"))
  tab.click(css("#outbound li:last-child button"))
  tab.click(opener)
  tab.click("Keep my return")
  for width in [320, 390, 600, 720, 832, 860, 991, 992, 1120] {
    tab.resize(width, 800)
    dialog = tab.bounding_box(role(:dialog))
    buttons = tab.bounding_boxes(css(".uses button"))
    expect 0.0 <= dialog.x and dialog.x + dialog.width <= F64(width)
    expect (width, buttons.all(it => it.x + it.width <= dialog.x + dialog.width)) == (width, true)
    for part in ["dialog", ".chart", ".verdict", ".adds", ".way", "td"] {
      expect (width, part, tab.overflows_horizontally(css(part))) == (width, part, false)
    }
  }
}
