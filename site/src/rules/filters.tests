import ./samples { morning_back, morning_out, overnight_out }

// It lands at 10:30 on Friday, leaves at 09:30 on Sunday, is home at 18:00 and costs $468.
const direct = Trip { outbound: morning_out, inbound: morning_back }
const slow = Trip { outbound: overnight_out, inbound: morning_back }

test "each range of hours is read on the clock where it happens, and includes its ends" {
  just = Filters {
    outbound: LegHours { leaves: only(420), lands: only(630) },
    inbound: LegHours { leaves: only(570), lands: only(1080) },
  }

  expect just.allow(direct)

  off = each(-1, 1)
  expect not Filters { outbound: LegHours { leaves: only(420 + off) } }.allow(direct)
  expect not Filters { outbound: LegHours { lands: only(630 + off) } }.allow(direct)
  expect not Filters { inbound: LegHours { leaves: only(570 + off) } }.allow(direct)
  expect not Filters { inbound: LegHours { lands: only(1080 + off) } }.allow(direct)
}

fn only(minute: Int) -> Hours { Hours { earliest: minute, latest: minute } }

test "stops, overnight waits and mixed airlines can each be ruled out" {
  strict = each(
    Filters { max_stops: 0 },
    Filters { avoids_overnight: true },
    Filters { needs_one_airline: true },
  )
  expect strict.allow(direct) and not strict.allow(slow)
  expect Filters { max_stops: 1 }.allow(slow)
}

test "the stay and the budget are met exactly, and the budget counts the discount" {
  expect Filters { min_hours_there: 47, budget: 468 }.allow(direct)
  expect not Filters { min_hours_there: 48 }.allow(direct)
  expect not Filters { budget: 467 }.allow(direct)
}
