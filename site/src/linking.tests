import random
import test_tabs { css, open_blank_tab, open_tab, wait }
import ./driving { link_to, pick, picked, red_eye, tally, trip_455 }
import ./rules/filters { Filters }
import ./rules/samples { a_day_there, search_for }

with test_tabs

test "the address holds the search, the filters and the picks, for a reload or a friend" {
  tab = open_tab("/")
  tab.click("Thu 4 Mar $336")
  tab.click("Up to 1")
  pick(tab, "inbound", red_eye)
  wait(1s)

  friend = open_tab(tab.address(), browser: "friend")
  expect friend.value("Leave on") == "2027-03-04" and picked(friend) == [red_eye]
  expect tally(friend, "outbound") == tally(tab, "outbound")
}

test "a pick that was set aside still comes back after a reload" {
  tab = open_tab(link_to(picks: [red_eye]))
  tab.type("Most to pay, in $", "400")
  expect tab.has_text(css(".set-aside"), "It comes back")
  wait(1s)
  tab.reload()
  tab.click("Clear filters")
  expect tab.texts(css(".slot b")) == [red_eye]
}

type Step = low_budget | long_stay | early_start | leave_on_thursday | swap_cities

test "after any steps, the address opens a page that shows and remembers the same picks" {
  set_time_limit(120s)

  // A run takes seconds, so there are just ten. Each kind of step comes first in two of them.
  run = each(0..10)
  var rng = random.new(run)
  steps = [Step.all[run / 2]] + List.filled_by(rng.below(4), _ => Step.all[rng.below(5)])

  picks = if run % 2 == 0 { trip_455.return_first() } else { trip_455.outbound_first() }
  tab = open_tab(link_to(filters: Filters { ..a_day_there, max_stops: 0 }, picks: picks))
  for step in steps {
    match step {
      :low_budget => tab.type("Most to pay, in $", "1")
      :long_stay => tab.type("Least hours there", "26")
      :early_start => tab.type("Leave BOS, latest", "720")
      :leave_on_thursday => tab.type("Leave on", "2027-03-04")
      :swap_cities => tab.click("Swap the cities")
    }
  }

  wait(1s)
  reopened = open_tab(tab.address())
  state = css(".slot, .set-aside, .days, .total, .reading")
  expect reopened.texts(state) == tab.texts(state)

  for page in [tab, reopened] {
    page.type("Leave on", "2027-03-05")
    page.click("Clear filters")
  }

  expect reopened.texts(state) == tab.texts(state)
}

test "a damaged address opens the usual first search" {
  tab = open_tab("/?trip=bos.mars&filters=1.2&picks=121.x")
  expect tally(tab, "outbound") == (60, 32_528)
}

test "the times don't depend on where the device is" {
  tab = open_blank_tab()
  tab.set_time_zone("Asia/Kathmandu")
  tab.visit(link_to(search_for(:bos, :syd, "2027-03-05", "2027-03-07")))
  tab.click("Clear filters")
  expect tab.texts(css("#outbound .headline"))[0] == "Fri 11:45 → Sun 08:33 28h 48m from $1,985"
  expect tab.texts(css("#inbound .headline"))[0] == "Sun 11:15 → Sun 20:09 24h 54m from $1,985"
}
