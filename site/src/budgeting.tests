import random
import test_tabs { BrowserTab, css, open_tab, wait }
import ./driving { january_at_any_hour, link_to, list_sizes, suggestions, total }
import ./rules/filters { Filters }
import ./rules/link
import ./rules/samples { a_day_there, january }

with test_tabs

const field = "Most to pay, in $"
const message = "Your text wasn't understood."

test "a most to pay is taken as people write money, and outlasts leaving the field and a reload" {
  set_time_limit(120s)
  (typed, limit, sizes) = each(
    ("$450", "450", (6, 8)),
    ("450.00", "450", (6, 8)),
    (" 450 ", "450", (6, 8)),
    ("430.99", "430", (4, 6)),
    ("$1,200", "1200", (60, 55)),
  )
  tab = open_tab(january_at_any_hour)
  tab.type(field, typed)
  expect tab.value(field) == typed and list_sizes(tab) == sizes

  tab.press("tab")
  expect tab.value(field) == limit and list_sizes(tab) == sizes and not tab.is_visible(message)

  wait(1s)
  tab.reload()
  expect tab.value(field) == limit and list_sizes(tab) == sizes
}

test "a slip leaves the most to pay as it was, and she's told until she mends it" {
  set_time_limit(120s)
  tab = open_tab(link_to(january, Filters { ..a_day_there, budget: 440 }))
  expect list_sizes(tab) == (5, 6)

  tab.type(field, each("abc", "45o"))
  tab.press("tab")
  expect tab.value(field) == "440" and tab.is_visible(message) and list_sizes(tab) == (5, 6)

  tab.type(field, "")
  expect not tab.is_visible(message) and list_sizes(tab) == (60, 55)
}

test "clearing the filters takes away the message about a slip" {
  set_time_limit(120s)
  tab = open_tab(link_to(january, Filters { ..a_day_there, budget: 440 }))
  tab.type(field, "abc")
  tab.press("tab")
  expect tab.value(field) == "440" and tab.is_visible(message)

  tab.click("Clear filters")
  expect tab.value(field) == "" and not tab.is_visible(message)
  expect list_sizes(tab) == (76, 76) and total(tab) == "Trips from $353"
}

test "a link's limit that she couldn't have typed is no slip of hers" {
  tab = open_tab(link_to(january, Filters { ..a_day_there, budget: -5 }))
  expect tab.value(field) == "-5" and suggestions(tab) == ["Pay more, from $385"]
  tab.focus(field)
  tab.press("tab")
  expect tab.value(field) == "-5" and not tab.is_visible(message)
}

// Each slip begins as an amount that's understood, or ends as one.
fn slips(n: Int) -> List<Text> {
  ["{n}o", "{n},5", "{n}.999", "{n} 0", "{n}$", "-{n}", "about {n}"]
}

fn amounts(n: Int) -> List<Text> { ["{n}", "${n}", " {n}.50 ", "${n.with_commas()}.99"] }

fn filters_in_the_address(tab: BrowserTab) -> Filters? {
  link.read_filters(try tab.address().cut_text("filters=").1?.cut('&').0)
}

test "after any typing, the limit is what she meant, or else she's told and it's as it was" {
  set_time_limit(180s)
  run = each(0..6)
  var rng = random.new(run), limit = "440"
  nonstop = Filters { ..a_day_there, max_stops: 0 }
  tab = open_tab(link_to(january, Filters { ..nonstop, budget: 440 }))

  // On a phone the field is in a sheet, and she can leave both at once.
  leaves_by = ["tab", "escape", "See the journeys"][run % 3]
  is_phone = leaves_by != "tab"
  if is_phone { tab.resize(390, 800) }

  for _ in 0..6 {
    if is_phone { tab.click(css(".toolbar > button")) }

    // Only the text that she ends with counts.
    var ended_with: Text? = none
    for _ in 0..=rng.below(2) {
      n = 300 + rng.below(1200)
      (texts, meant): (List<Text>, Text?) = match rng.below(5) {
        0 => (["", " "], "")
        1 | 2 => (amounts(n), "{n}")
        else => (slips(n), none)
      }

      tab.type(field, texts[rng.below(texts.size)])
      ended_with = meant
    }

    if leaves_by == "See the journeys" {
      tab.click(css("dialog .primary"))
    } else {
      tab.press(leaves_by)
    }

    if ended_with is some(meant) { limit = meant }
    expect tab.has_text(css("body"), "wasn't understood") == (ended_with is none)

    // That's long enough for the address to change and a notice to go.
    wait(6s)
    expect filters_in_the_address(tab) == Filters { ..nonstop, budget: limit.to_int() }
    if not is_phone { expect tab.value(field) == limit }
  }
}
