// Every listed journey can be read and picked, by touch and by keyboard.
import test_tabs { BoundingBox, BrowserTab, css, open_blank_tab }
import ./driving { january_at_any_hour, store_pins, trip_385, trip_431 }

with test_tabs

fn open_at(width: Int, height: Int, address: Str, pins: [Text], has_touch: Bool) -> BrowserTab {
  tab = open_blank_tab()
  if has_touch { tab.add_touch_screen() }
  tab.resize(width, height)
  store_pins(tab, pins)
  tab.visit(address)
  tab
}

// The heights in the window between which a list's rows are neither cut off nor under a bar.
fn opening(tab: BrowserTab, list: Str, height: Int) -> (F64, F64) {
  above = tab.bounding_boxes(css(".toolbar, #{list} .rulers")).map(it => it.y + it.height)
  [scroller, dock] = tab.bounding_boxes(css("#{list} .scroller, .dock")) else panic("no list")
  (max(0.0, above.max() else 0.0), min(F64(height), min(scroller.y + scroller.height, dock.y)))
}

fn is_between(box: BoundingBox, ends: (F64, F64)) -> Bool {
  ends.0 <= box.y and box.y + box.height <= ends.1
}

// Swipes a list to its end, and counts the rows whose times and price were whole and uncovered at
// some point on the way.
fn read_by_swiping(tab: BrowserTab, list: Str, height: Int) -> Int {
  var seen = Set<Int>(), last_place: F64? = none
  loop {
    ends = opening(tab, list, height)
    rows = tab.bounding_boxes(css("#{list} li"))
    headlines = tab.bounding_boxes(css("#{list} .headline"))
    for i, headline in headlines {
      if is_between(headline, ends) and rows.count(it => it.overlaps(headline)) == 1 { seen.add(i) }
    }

    place = rows.sum(it => it.y)
    if seen.size == rows.size or place == last_place { return seen.size }
    last_place = place

    // Until there's room for a finger on the list, she moves the page by what's above it.
    room = ends.1 - ends.0
    (from, distance) = if room < 80.0 { (120.0, 60.0) } else { (ends.1 - 5.0, room - 40.0) }
    (x, y) = (rows[0].x + 60.0, from - tab.bounding_box(css("body")).y)
    tab.finger_down(css("body"), x, y)
    tab.finger_move(css("body"), x, y - distance)
    tab.finger_up()
  }
}

// Tabs down a list and back up, and counts the rows whose times and price were whole and uncovered
// whenever they had the focus.
fn read_by_tabbing(tab: BrowserTab, list: Str, height: Int) -> Int {
  size = tab.count(css("#{list} li"))
  var hidden = Set<Int>()
  tab.focus(css("#{list} .days button:last-child"))
  for step in 0..2 * size - 1 {
    tab.press(if step < size { "tab" } else { "shift+tab" })
    row = if step < size { step } else { 2 * size - 2 - step }
    headline = tab.bounding_box(css("#{list} li:nth-child({row + 1}) :focus .headline"))
    covers = tab.bounding_boxes(css(".dock, :is(.picked, .partner):not(:focus-within)"))
    if not is_between(headline, opening(tab, list, height))
        or covers.any(it => it.overlaps(headline)) {
      hidden.add(row)
    }
  }

  size - hidden.size
}

test "on a phone held sideways, a pick and a pin leave the rest of each list to read and pick" {
  set_time_limit(120s)
  (width, height) = each((844, 390), (852, 393), (915, 412), (932, 430))
  tab = open_at(width, height, "{january_at_any_hour}&picks={trip_385}", [trip_385], true)
  expect read_by_swiping(tab, "outbound", height) == 13
  expect read_by_swiping(tab, "inbound", height) == 38
  tab.tap(css("#outbound .times", text: "Fri 06:25 → Fri 11:26"))
  expect tab.texts(css(".total")) == ["Round trip $389"]
}

test "in a short laptop window, each journey shows its own times and price as Tab reaches it" {
  set_time_limit(120s)
  (width, height, pins) = each((1093, 530, 0), (911, 512, 0), (1024, 600, 0), (1100, 650, 1))
  address = "{january_at_any_hour}&picks={trip_431}"
  tab = open_at(width, height, address, List.filled(pins, trip_431), false)
  expect read_by_tabbing(tab, "outbound", height) == 30
}
