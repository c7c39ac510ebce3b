// Every listed journey can be read and picked, by touch and by keyboard.
import random
import test_tabs { BoundingBox, BrowserTab, css, open_blank_tab, open_tab }
import ./driving {
  RoundTrip, early_lark, link_to, store_pins, three_months_away, times, total, trip_385, trip_407,
  trip_431, trip_591,
}
import ./rules/filters { Filters, LegHours }
import ./rules/samples { a_day_there, a_day_there_and_dinner, hours, january, search_for }

with test_tabs

fn open_at(
  width: Int,
  height: Int,
  address: Str,
  pins: [RoundTrip],
  has_touch: Bool,
) -> BrowserTab {
  tab = open_blank_tab()
  if has_touch { tab.add_touch_screen() }
  tab.resize(width, height)
  store_pins(tab, pins)
  tab.visit(address)
  tab
}

// The heights in the window between which a list's rows are neither cut off nor under a bar.
fn opening(tab: BrowserTab, list: Str, height: Int) -> (F64, F64) {
  above = tab.bounding_boxes(css(".toolbar, #{list} .rulers")).map(it => it.y + it.height)
  [scroller, dock] = tab.bounding_boxes(css("#{list} .scroller, .dock")) else panic("no list")
  (max(0.0, above.max() else 0.0), min(F64(height), min(scroller.y + scroller.height, dock.y)))
}

fn is_between(box: BoundingBox, ends: (F64, F64)) -> Bool {
  ends.0 <= box.y and box.y + box.height <= ends.1
}

// Swipes a list to its end, and counts the rows whose times and price were whole and uncovered at
// some point on the way.
fn read_by_swiping(tab: BrowserTab, list: Str, height: Int) -> Int {
  var seen = Set<Int>(), last_place: F64? = none
  loop {
    ends = opening(tab, list, height)
    rows = tab.bounding_boxes(css("#{list} li"))
    headlines = tab.bounding_boxes(css("#{list} .headline"))
    for i, headline in headlines {
      if is_between(headline, ends) and rows.count(it => it.overlaps(headline)) == 1 { seen.add(i) }
    }

    place = rows.sum(it => it.y)
    if seen.size == rows.size or place == last_place { return seen.size }
    last_place = place

    // A swipe is short enough to skip no row's figures, even if they take two lines. Until there's
    // room for a finger on the list, she moves the page by what's above it.
    room = ends.1 - ends.0
    (from, distance) = if room < 80.0 { (120.0, 60.0) } else { (ends.1 - 5.0, room - 50.0) }
    (x, y) = (rows[0].x + 60.0, from - tab.bounding_box(css("body")).y)
    tab.finger_down(css("body"), x, y)
    tab.finger_move(css("body"), x, y - distance)
    tab.finger_up()
  }
}

// Whether this row's times and price are whole and uncovered. It has to have the focus, and rows
// count from 0.
fn shows_focused_row(tab: BrowserTab, list: Str, row: Int, height: Int) -> Bool {
  headline = tab.bounding_box(css("#{list} li:nth-child({row + 1}) :focus .headline"))
  covers = css(".dock, .toolbar, .rulers, :is(.picked, .partner):not(:focus-within)")
  is_between(headline, opening(tab, list, height))
    and not tab.bounding_boxes(covers).any(it => it.overlaps(headline))
}

// Tabs down a list and back up, and counts the rows whose times and price were whole and uncovered
// whenever they had the focus.
fn read_by_tabbing(tab: BrowserTab, list: Str, height: Int) -> Int {
  size = tab.count(css("#{list} li"))
  var hidden = Set<Int>()
  tab.focus(css("#{list} :is(.days:not(:has(+ .set-aside)), .set-aside) button:last-child"))
  for step in 0..2 * size - 1 {
    tab.press(if step < size { "tab" } else { "shift+tab" })
    row = if step < size { step } else { 2 * size - 2 - step }
    if not shows_focused_row(tab, list, row, height) { hidden.add(row) }
  }

  size - hidden.size
}

test "in a narrow window, Tab doesn't take the focus behind the bottom bar" {
  tab = open_tab("/")
  tab.resize(700, 800)
  tab.focus(css("#outbound li:first-child button"))
  for row in 1..=5 {
    tab.press("tab")
    expect shows_focused_row(tab, "outbound", row, 800)
  }
}

test "in every layout, nothing hides the times and price of the row that has the focus" {
  set_time_limit(120s)
  (width, height) = each((1280, 800), (900, 700), (700, 800), (640, 400), (390, 800))
  tab = open_tab(link_to(picks: trip_591.return_first()))
  tab.click("Pin trip")
  tab.resize(width, height)
  tab.focus(css("#outbound li:first-child button"))
  for row in 1..=14 {
    tab.press("tab")
    expect shows_focused_row(tab, "outbound", row, height)
  }

  for row in reverse 0..14 {
    tab.press("shift+tab")
    expect shows_focused_row(tab, "outbound", row, height)
  }
}

test "on a phone held sideways, a pick and a pin leave the rest of each list to read and pick" {
  set_time_limit(480s)
  (width, height) = each((844, 390), (852, 393), (915, 412), (932, 430))
  tab = open_at(width, height, link_to(january, picks: trip_385.outbound_first()), [trip_385], true)
  expect read_by_swiping(tab, "outbound", height) == 13
  expect read_by_swiping(tab, "inbound", height) == 38
  tab.tap(css("#outbound .times", text: early_lark))
  expect total(tab) == "Round trip $389"
}

test "in a short laptop window, each journey shows its own times and price as Tab reaches it" {
  set_time_limit(300s)
  (width, height, pins) = each((1093, 530, 0), (911, 512, 0), (1024, 600, 0), (1100, 650, 1))
  address = link_to(january, picks: trip_431.outbound_first())
  tab = open_at(width, height, address, List.filled(pins, trip_431), false)
  expect read_by_tabbing(tab, "outbound", height) == 30
}

// These are two ways of leaving little room, each with five outbounds.
fn pick_among_tall_rows() -> Text {
  evening = Filters { ..a_day_there, outbound: LegHours { leaves: hours("17:00", "20:00") } }
  link_to(search_for(:bos, :ktm, "2027-03-12", "2027-03-20"), evening, ["Fri 19:20 → Sun 07:34"])
}

// Both picks are set aside, since that trip misses dinner.
fn notice_above_each_list() -> Text {
  link_to(january, Filters { ..a_day_there_and_dinner, budget: 456 }, trip_407.outbound_first())
}

// The narrow end of each layout, with pins, at the least height and then at a drawn one.
fn open_crowded(run: Int, has_touch: Bool) -> (BrowserTab, Int) {
  var rng = random.new(run)
  width = [320, 368, 832, 1120][run % 4]
  height = if run < 8 { 375 } else { 376 + rng.below(425) }
  pins: List<RoundTrip> = [trip_385, trip_431, trip_407, three_months_away]
  address = if run / 4 % 2 == 0 { pick_among_tall_rows() } else { notice_above_each_list() }
  (open_at(width, height, address, pins, has_touch), height)
}

test "in any window from 320 by 375, every journey can be read and picked by touch" {
  set_time_limit(180s)
  (tab, height) = open_crowded(each(0..16), true)
  expect read_by_swiping(tab, "outbound", height) == 5
  last = times(tab, "outbound")[4]
  tab.tap(css("#outbound li:last-child .times"))
  expect tab.texts(css(".slot-outbound b")) == [last]
}

test "in any window from 320 by 375, every journey can be read and picked by keyboard" {
  set_time_limit(180s)
  (tab, height) = open_crowded(each(0..16), false)
  expect read_by_tabbing(tab, "outbound", height) == 5
  first = times(tab, "outbound")[0]
  tab.press("enter")
  expect tab.texts(css(".slot-outbound b")) == [first]
}

test "where there's room, a pick stays in sight as its list is scrolled" {
  set_time_limit(120s)
  (width, height) = each((1280, 800), (1280, 585), (1024, 700))
  tab = open_at(width, height, link_to(january, picks: trip_431.outbound_first()), [], false)
  tab.scroll_by(css("#outbound .scroller"), 0.0, 1500.0)
  expect tab.bounding_box(css("#outbound li:first-child")).y < 0.0
  expect is_between(tab.bounding_box(css("#outbound .picked")), opening(tab, "outbound", height))
}

test "the shortest list has room under its rulers for a row with three lines of notes" {
  set_time_limit(180s)
  tab = open_at(
    832,
    576,
    link_to(search_for(:bos, :syd, "2027-03-22", "2099-03-31")),
    [trip_385],
    true,
  )
  expect read_by_tabbing(tab, "outbound", 576) == tab.count(css("#outbound li"))

  // reach.css counts on this being its --tallest-row-height, which is 7rem or 112 pixels.
  tallest = tab.bounding_boxes(css("#outbound li")).map(it => it.height).max() else panic("no rows")
  expect 110.0 < tallest < 113.0
}
