import ./journeys { Journey }
import ./samples {
  a_day_there_and_dinner, figures, flight, january, journey, morning_out, search_for, weekend,
}

fn adds(steps: [Step], at: Int) -> (Int, Int, Int)? {
  extra_at(steps, at).map(it => (it.dollars, it.minutes, it.dollars_an_hour()))
}

test "the steps are the unbeaten pairs, cheapest first" {
  // offers.tests has the nine pairs' prices.
  expect figures(unbeaten(weekend, Filters {}, :all_hours))
    == ["$390 13h 45m", "$440 25h 15m", "$450 27h 45m", "$468 47h", "$560 49h 30m"]
  expect unbeaten(weekend, Filters { budget: 389 }, :all_hours).is_empty()
  expect unbeaten(Choices { ..weekend, inbound: [] }, Filters {}, :all_hours).is_empty()
}

test "of the pairs that are home by dinner, eight are steps, and a budget leaves the cheapest" {
  steps = unbeaten(january.choices(), a_day_there_and_dinner, :all_hours)
  expect figures(steps) == [
    "$385 26h 34m", "$389 32h 04m", "$427 36h 49m", "$431 42h 19m",
    "$506 42h 48m", "$516 42h 54m", "$527 44h 39m", "$564 44h 49m",
  ]
  expect unbeaten(january.choices(), Filters { ..a_day_there_and_dinner, budget: 430 }, :all_hours)
    == steps[..3]
}

test "each step after the first adds dollars and minutes, at a rate that's rounded up" {
  steps = unbeaten(january.choices(), a_day_there_and_dinner, :all_hours)
  expect adds(steps, 0) is none
  expect adds(steps, 1) == some((4, 330, 1))
  expect adds(steps, 2) == some((38, 285, 8))
  expect adds(steps, 4) == some((75, 29, 156))
}

test "waking hours have steps of their own, though the filter still counts all hours" {
  steps = unbeaten(january.choices(), a_day_there_and_dinner, :waking_hours)
  expect figures(steps)
    == ["$385 17h 34m", "$389 23h 04m", "$431 25h 34m", "$527 26h 39m", "$564 26h 49m"]
  expect adds(steps, 2) == some((42, 150, 17))
}

test "the steps allow for the clocks going forward" {
  spring = search_for(:bos, :sfo, "2027-03-12", "2027-03-14")
  nonstop = Filters { min_hours_there: 24, max_stops: 0 }
  all = unbeaten(spring.choices(), nonstop, :all_hours)
  expect figures(all) == ["$533 35h 24m", "$552 43h 49m"] and adds(all, 1) == some((19, 505, 3))

  waking = unbeaten(spring.choices(), nonstop, :waking_hours)
  expect figures(waking) == ["$533 25h 44m", "$552 26h 49m"]
  expect adds(waking, 1) == some((19, 65, 18))
}

fn returns_shown(inbound: [Journey]) -> List<Journey> {
  unbeaten(Choices { outbound: [morning_out], inbound }, Filters {}, :waking_hours)
    .map(step => step.trip.inbound)
}

test "of equal pairs, the step has the least traveling, then is home soonest, then is the first" {
  // They cost the same, and all leave in the same night.
  slow = journey([flight(:sfo, "16 22:00", :bos, "17 07:00")])
  soon = journey([flight(:sfo, "16 23:00", :bos, "17 07:30")])
  twin = journey([flight(:sfo, "16 23:00", :bos, "17 07:30", :tern)])
  late = journey([flight(:sfo, "17 06:00", :bos, "17 14:30")])
  expect returns_shown(each([slow, late], [late, slow])) == [late]
  expect returns_shown(each([slow, soon, twin, late], [late, soon, slow, twin])) == [soon]
}

test "her trip is compared with the dearest step that costs no more" {
  // These cost $390, $440, $450, $468 and $560. The fourth gives 47 hours.
  steps = unbeaten(weekend, Filters {}, :all_hours)
  (price, hours, marked) = each(
    (500, 30, some(468)),
    (500, 47, some(468)),
    (468, 46, some(468)),
    (468, 47, none),
    (500, 48, none),
    (389, 1, none),
  )
  own = Step { ..steps[0], price, minutes: hours * 60 }
  expect improvement_on(own, steps)?.price == marked
  expect improvement_on(own, []) is none
}
