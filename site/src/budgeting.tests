import test_tabs { BrowserTab, css, open_tab, wait }
import ./driving { january_at_any_hour, list_sizes }

with test_tabs

const field = "Most to pay, in $"
const message = "Your text wasn't understood."

fn open_with_limit(limit: Str) -> BrowserTab {
  open_tab("{january_at_any_hour}&filters=0-1440.0-1440.0-1440.0-1440.any.n.n.24.{limit}")
}

test "a most to pay is taken as people write money, and outlasts leaving the field and a reload" {
  set_time_limit(120s)
  (typed, limit, sizes) = each(
    ("$450", "450", (6, 8)),
    ("450.00", "450", (6, 8)),
    (" 450 ", "450", (6, 8)),
    ("430.99", "430", (4, 6)),
    ("$1,200", "1200", (60, 55)),
  )
  tab = open_tab(january_at_any_hour)
  tab.type(field, typed)
  expect tab.value(field) == typed and list_sizes(tab) == sizes

  tab.press("tab")
  expect tab.value(field) == limit and list_sizes(tab) == sizes and not tab.is_visible(message)

  wait(1s)
  tab.reload()
  expect tab.value(field) == limit and list_sizes(tab) == sizes
}

test "a slip leaves the most to pay as it was, and she's told until she mends it" {
  set_time_limit(120s)
  tab = open_with_limit("440")
  expect list_sizes(tab) == (5, 6)

  tab.type(field, each("abc", "45o"))
  tab.press("tab")
  expect tab.value(field) == "440" and tab.is_visible(message) and list_sizes(tab) == (5, 6)

  tab.type(field, "")
  expect not tab.is_visible(message) and list_sizes(tab) == (60, 55)
}
