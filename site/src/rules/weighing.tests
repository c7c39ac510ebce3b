import ./samples { a_day_there_and_dinner, both_days, figures, january, listed, search_for }
import ../words

fn times(step: Step) -> Text {
  "{words.times(step.trip.outbound)}, {words.times(step.trip.inbound)}"
}

test "leaving a day earlier can find a trip where none fitted" {
  tight = Filters { ..a_day_there_and_dinner, budget: 360 }
  expect Weighing {}.steps(january, tight, Picks {}).is_empty()

  steps = Weighing { could_leave_earlier: true }.steps(january, tight, Picks {})
  expect figures(steps) == ["$356 56h 04m"]
  expect times(steps[0]) == "Thu 06:25 → Thu 11:26, Sat 19:30 → Sun 05:47"
}

test "with both boxes, every combination of days is weighed" {
  steps = both_days.steps(january, a_day_there_and_dinner, Picks {})
  expect steps.size == 9
  expect figures([steps[0], steps[3], steps[8]]) == ["$353 32h 04m", "$357 90h 19m", "$475 92h 49m"]
  expect times(steps[3]) == "Thu 06:25 → Thu 11:26, Mon 05:45 → Mon 16:12"
}

test "the weekend has 405 pairs, and 10,473 with both boxes" {
  (weighing, pairs) = each((Weighing {}, 405), (both_days, 10_473))
  returns = weighing.journeys(:inbound, january, Picks {})
  var weighed = 0
  for outbound in weighing.journeys(:outbound, january, Picks {}) {
    weighed += returns.count(inbound => a_day_there_and_dinner.allow(Trip {
      outbound: copy outbound,
      inbound,
    }))
  }

  expect weighed == pairs
}

test "a kept pick is in every step, and only the other side's days widen" {
  kept = Picks { inbound: listed(january, "Sun 05:45 → Sun 16:12") }
  expect figures(Weighing {}.steps(january, a_day_there_and_dinner, kept))
    == ["$427 36h 49m", "$431 42h 19m", "$604 42h 29m"]
  expect figures(both_days.steps(january, a_day_there_and_dinner, kept))
    == ["$398 66h 19m", "$519 66h 29m"]
}

test "the boxes reach the ends of the timetable, and no further" {
  (leave_on, home_on) = each(("2020-01-01", "2099-12-31"), ("2020-01-02", "2099-12-30"))
  search = search_for(:bos, :sfo, leave_on, home_on)
  longest = both_days.steps(search, Filters {}, Picks {}).last() else panic("there are no steps")
  expect Search.of_trip(longest.trip) == search_for(:bos, :sfo, "2020-01-01", "2099-12-31")
}
