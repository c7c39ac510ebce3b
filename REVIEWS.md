# Reviews

## 8 January 2027, of c274ee3

One bug was found. No price, time or connection was wrong.

### What I tried

All of it was on the built page, in Chromium.

- About 800 random searches with random filters and picks, round the six clock changes of 2027, a
  leap day and both ends of the timetable. A separate model that uses the tz database agreed with
  every row, every step, the nearby days with nothing picked, and 2,220 week buttons, 103 of them
  "not available". It agreed with four searches' steps in waking hours too.
- 300 random clicks and edits, comparing the page with a fresh copy of its address at every fourth.
  Sixty weeks on and sixty back. A stay from 2020 to 2099.
- Double clicks, dates typed a key at a time, a form that makes no sense, odd budgets and damaged
  links. Pins from two tabs, 200 pins, eight Undos at once, and full storage.
- The first journey at 320 by 640 with touch, on all 182 routes. The weeks' buttons at 320, and two
  pins at 390.

### Bug: a pin or a week turns off the dinner switch, though its trip is home by dinner

Both cases are Boston to San Francisco, with at least 24 hours there and the dinner switch on.

- **By a pin.** Search 15 to 17 January 2027. Pick the return Sat 19:30 → Sun 05:47 and the outbound
  Fri 11:45 → Fri 16:56, and pin that $385 trip. Move the start of "Land at BOS" to 08:00, so that it
  reads "08:00 to 18:00". Click the pin.
- **By a week.** Search 29 to 31 October 2027, with "Land at BOS" at "05:00 to 18:00". Pick the same
  two journeys, for $391. Open the Itinerary and click "A week later". The clocks go back that
  Sunday, so the return lands at 04:47.

**The right answer:** the earliest landing is lifted, and the dinner switch stays on. README.md says
that a pin or a week lifts the filters that it breaks. The ticket adds that "the others stay", and its
case 2 counts the dinner switch as one of those. A landing before 06:00 doesn't break "Land by 18:00".

**What it did:** the switch went off, and "Land at BOS" became "any time". The return list then offered
journeys that miss dinner, such as Sun 12:15 → Sun 22:27. The only notice was "The filters that ruled
that trip out have been lifted", which the switch hadn't done. By SPEC.md, dinner is what she cares
about most.

It also happens with "Land at BOS" at "by 12:00", where the switch shows as on, and a pin that lands
at 16:12.

### For the owner to decide

These look deliberate, or break no rule, but could hurt a traveler. I saw each of them.

- **A suggestion can give up dinner when it needn't.** On 15 to 17 January 2027, with the switch on
  and "Leave SFO" at 01:00 to 02:00, the only one is "Fly home at any time, from $385". It clears both
  of the return's ranges and the switch, though that $385 trip lands at 05:47. README.md says that a
  suggestion lifts one filter.
- **Looking at another week costs her a filter for good.** With $440 as the most to pay, the ticket's
  $431 trip moved a week later and back has no most to pay. The notice doesn't say which filter went.
- **"Not available" gives no reason, and the buttons can't pass it.** Heron 113, 140 and 120, San
  Francisco to Boston on 6 to 9 March 2027, can't move a week later, because the clocks change. The
  same flights cost $473 the week after that, and nothing hints at it.
- **Nothing says that a trip is past, and pins have no year.** On 8 January 2027, "A week earlier"
  offers 1 to 3 January for $458. Pins from 2027 and 2038 both read "Fri 15 Jan to Sun 17 Jan".
- **A range of hours holds on any day.** Leaving on Friday 15 January 2027 with no least time there,
  "Land at SFO by 12:00" puts two journeys that land on Saturday at the top of the list.
- **The dinner switch forgets her own range.** "By 12:00" becomes "by 18:00" if it's turned off and on,
  and "14:00 to 20:00" becomes "from 14:00" if it's turned on and off.
- **At 320 by 640, no journey is in sight** with one pin, or with the notice of a pick that's set aside.

## 8 January 2027, a second review, of 6f283cd

Two bugs were found, both in windows that are wide and short. No price, time or connection was wrong.
The code hasn't changed since the first review, so its bug is still open.

### What I tried

All of it was on the released page, in Chromium, with phones emulated. I looked where the first review
didn't.

- Phones held sideways and small laptop windows, by touch and by keyboard, with and without a pin.
- About 430 random searches, most of them round 2027's clock changes. In some 1,900 clicks on nearby
  days after picking, and 120 on suggestions, each gave what it had promised. The rulers, the picked
  rows' bars and the Itinerary's times agreed with the tz database for 345 trips.
- Changing the steps' options while they're open, against a fresh copy of the address.
- Compare: its figures and sorting with over 100 pins, and scrolling to each of 52 pins at four sizes.
- 340 random drags, clicks and keys on the sliders, and the date fields' own calendar.
- Serving the site from a subfolder, leaving and coming back, blocked storage, and budgets typed in
  four locales.

### Bug: on a phone held sideways, once there's a pin, a pick hides the rest of its list

On a touch screen of 844 by 390, search Boston to San Francisco, 15 to 17 January 2027, with the
filters as the page opens. Pick the return Sat 19:30 → Sun 05:47 and the outbound Fri 11:45 → Fri
16:56, and tap "Pin trip". Now swipe either list, to find a second pair to pin.

**The right answer:** she can scroll to the other journeys, read them and pick one. The lists say "13
of 76 journeys with your return" and "38 of 76 journeys with your outbound", and README.md says to pin
the pairs you like and compare them.

**What it did:** each list showed only its picked row. The others slid past behind it, in a strip 13
pixels high, which is too thin to show a time or a price whole. Scrolling the page makes no more room.
She has to drop the pick or turn the phone upright, and nothing says so.

The ticket's $431 trip does the same at 852 by 393, 915 by 412 and 932 by 430. At 844 by 390, its
return leaves no strip at all. With no pin, the other rows can be read.

### Bug: in a short laptop window, Tab goes to journeys that are hidden behind the pick

Use a window of 1093 by 530, which is about what a 1366 by 768 screen gives at 125%. With no pins, pick
the ticket's $431 trip, and press Tab down the outbound list.

**The right answer:** the journey that has the focus shows its times and price. README.md lists "the
row with the focus is in sight" among what's tested.

**What it did:** for each of the ten rows that I tabbed to after the pick, the picked row covered the
times and price. With the focus on Fri 09:15 → Fri 18:27 for $525, the figures just above its outline
are the pick's own, Fri 06:25 → Fri 11:26 for $431. So she'd press Enter on a journey that she can't
read. Shift+Tab is the same.

It also happens at 911 by 512 and 1024 by 600, and with one pin at 1100 by 650. It doesn't at 1024 by
700 or 1280 by 585.

### For the owner to decide

I saw each of these. They're in addition to the first review's.

- **Correcting the day she leaves can move her day home.** From 15 to 17 January, choose Friday
  5 February in the "Leave on" calendar, and home becomes Sunday 7. Open it again and choose Thursday 4.
  Home becomes Saturday 6, and the switch reads "Home by Saturday dinner". If she clicks elsewhere
  between the two choices, home stays on Sunday. README.md doesn't say that the day home ever follows.
- **A most to pay of "$450" or "450.00" is thrown away.** The field turns red as she types, and is
  emptied when she leaves it, with no message. The lists then have no limit on price.
- **"Best value" goes by the rounded rate.** From San Francisco to Boston on 15 to 19 January 2027,
  with both day boxes ticked, four steps share it at "$1 an extra hour". One adds 24h for $4, and another
  11h 55m for $6, which is three times the rate.
- **On a phone, the Undo notice covers the other pins' prices and Compare,** at 390 by 700.
- **Clicking a pin doesn't always mend the form.** With Boston as both cities, a pin from the last good
  search leaves the form on Boston to Boston, and still saying "Choose two different cities".
