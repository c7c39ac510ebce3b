// These need a real layout, so they run in Chromium.
import test_tabs { css, open_tab }

with test_tabs

test "a flight's bar starts and ends under its local times on the two rulers" {
  tab = open_tab("/")
  tab.set_reduced_motion(true)
  tab.click("Nonstop")
  boston = tab.bounding_box(css("#outbound .ruler:first-child .tick", text: "09:00")).x
  san_francisco = tab.bounding_box(css("#outbound .ruler:last-child .tick", text: "09:00")).x
  minute = (san_francisco - boston) / 180.0

  // It leaves at 07:35 and lands at 11:16.
  bar = tab.bounding_boxes(css("#outbound .flight"))[0]
  expect (bar.x - (boston - 85.0 * minute)).abs() < 1.0
  expect (bar.x + bar.width - (san_francisco + 136.0 * minute)).abs() < 1.0
}
