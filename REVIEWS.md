# Reviews

## 8 January 2027, of c274ee3

One bug was found. No price, time or connection was wrong.

### What I tried

All of it was on the built page, in Chromium.

- About 800 random searches with random filters and picks, round the six clock changes of 2027, a
  leap day and both ends of the timetable. A separate model that uses the tz database agreed with
  every row, every step, the nearby days with nothing picked, and 2,220 week buttons, 103 of them
  "not available". It agreed with four searches' steps in waking hours too.
- 300 random clicks and edits, comparing the page with a fresh copy of its address at every fourth.
  Sixty weeks on and sixty back. A stay from 2020 to 2099.
- Double clicks, dates typed a key at a time, a form that makes no sense, odd budgets and damaged
  links. Pins from two tabs, 200 pins, eight Undos at once, and full storage.
- The first journey at 320 by 640 with touch, on all 182 routes. The weeks' buttons at 320, and two
  pins at 390.

### Bug: a pin or a week turns off the dinner switch, though its trip is home by dinner

Both cases are Boston to San Francisco, with at least 24 hours there and the dinner switch on.

- **By a pin.** Search 15 to 17 January 2027. Pick the return Sat 19:30 → Sun 05:47 and the outbound
  Fri 11:45 → Fri 16:56, and pin that $385 trip. Move the start of "Land at BOS" to 08:00, so that it
  reads "08:00 to 18:00". Click the pin.
- **By a week.** Search 29 to 31 October 2027, with "Land at BOS" at "05:00 to 18:00". Pick the same
  two journeys, for $391. Open the Itinerary and click "A week later". The clocks go back that
  Sunday, so the return lands at 04:47.

**The right answer:** the earliest landing is lifted, and the dinner switch stays on. README.md says
that a pin or a week lifts the filters that it breaks. The ticket adds that "the others stay", and its
case 2 counts the dinner switch as one of those. A landing before 06:00 doesn't break "Land by 18:00".

**What it did:** the switch went off, and "Land at BOS" became "any time". The return list then offered
journeys that miss dinner, such as Sun 12:15 → Sun 22:27. The only notice was "The filters that ruled
that trip out have been lifted", which the switch hadn't done. By SPEC.md, dinner is what she cares
about most.

It also happens with "Land at BOS" at "by 12:00", where the switch shows as on, and a pin that lands
at 16:12.

### For the owner to decide

These look deliberate, or break no rule, but could hurt a traveler. I saw each of them.

- **A suggestion can give up dinner when it needn't.** On 15 to 17 January 2027, with the switch on
  and "Leave SFO" at 01:00 to 02:00, the only one is "Fly home at any time, from $385". It clears both
  of the return's ranges and the switch, though that $385 trip lands at 05:47. README.md says that a
  suggestion lifts one filter.
- **Looking at another week costs her a filter for good.** With $440 as the most to pay, the ticket's
  $431 trip moved a week later and back has no most to pay. The notice doesn't say which filter went.
- **"Not available" gives no reason, and the buttons can't pass it.** Heron 113, 140 and 120, San
  Francisco to Boston on 6 to 9 March 2027, can't move a week later, because the clocks change. The
  same flights cost $473 the week after that, and nothing hints at it.
- **Nothing says that a trip is past, and pins have no year.** On 8 January 2027, "A week earlier"
  offers 1 to 3 January for $458. Pins from 2027 and 2038 both read "Fri 15 Jan to Sun 17 Jan".
- **A range of hours holds on any day.** Leaving on Friday 15 January 2027 with no least time there,
  "Land at SFO by 12:00" puts two journeys that land on Saturday at the top of the list.
- **The dinner switch forgets her own range.** "By 12:00" becomes "by 18:00" if it's turned off and on,
  and "14:00 to 20:00" becomes "from 14:00" if it's turned on and off.
- **At 320 by 640, no journey is in sight** with one pin, or with the notice of a pick that's set aside.
