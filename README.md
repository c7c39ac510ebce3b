# Round Trips From Either End

A flight finder that lets you start with the leg you care about. It builds journeys among 14 real
cities from a made-up timetable, and shows the outbound and return lists side by side. It runs in
the browser, with no server. It's written in Stet, whose pages are experimental, and has only been
tried in Chromium.

    stet run --watch    # serves it at http://127.0.0.1:8080 (needs Node 22.15 or later)
    stet prove          # proves the claims
    stet test           # runs the tests, most page tests in Chromium
    stet release        # writes the site to site/dist

## Using it

1. Choose two cities, the day you leave and the day you want to **be home**. A Saturday red-eye that
   lands on Sunday is one of Sunday's returns.
2. Filter by local times, stops, overnight waits, airline, time there or price. The page starts by
   asking for 24 hours there, and one switch gets you home by dinner.
3. Pick from either list. The other narrows to what goes with your pick, and its "from" prices
   become exact. Click a pick again to drop it. Point at a row to see which partner gives its price.
4. Pin the pairs you like, and compare their hours at the destination. Each pin that you remove
   by its × has an Undo for ten seconds.
5. Open **What more money buys** to see the pairs that no other beats on both price and time there,
   and what each adds to the one before. Choose one, or pin it.
6. With both legs picked, open the **Itinerary** to see what the same flights cost a week earlier or
   later, and to move there.

Pins are kept in the browser. A third of a second after a change, the address has the search, the
filters and the picks for its two cities, even those set aside. It has the steps' kind of hours and
two day boxes too. So you can reload, or send it on.

## Its rules

- A journey has at most two stops, visits no airport twice, and flies no farther than 1.3 times the
  direct distance plus 2,000 km.
- A wait is at least its airport's minimum, and at most 6 hours. One wait may be overnight, which
  means that it reaches into 01:00 to 05:00 local time, and that one may last 15 hours.
- Turning round at the destination needs that airport's minimum too.
- A pair costs the sum of its fares. If one airline flies every flight both ways, its discount comes
  off, rounded down to a dollar.
- "Home by Sunday dinner" lists only returns that land on Sunday. Those that land on Saturday are
  under Saturday in the nearby days, where the switch then means Saturday's dinner.
- A range of hours holds on any day, so "Land at SFO by 12:00" lets through a Friday journey that
  lands on Saturday morning. A range can't cross midnight.
- The most to pay may have a leading "$", spaces round it, commas between thousands, and one or two
  digits of cents after a point, which are dropped. So "450", "$450", " 450 ", "450.99" and "$1,200"
  are all taken. An empty field means no limit.
- Any other text, such as "45o", "4,50", "1.200" or "450.", leaves the limit as it was before the field
  got the focus. When you leave the field it shows the limit, and a message if your text wasn't
  understood. That goes when you next type there or leave it, or when the limit changes. If you close
  the filters' sheet on such text, a notice says so.
- A pick that the filters rule out is set aside. It comes back if they're loosened before you pick
  again. A new pick on either side forgets it, so that it can't come back and push the new one out.
  If two picks only rule out each other, the one you made first stands.
- A row shows the time there, in all hours, with the partner that gives its price.
- A nearby day shows the lowest price that its list would have, with any pick that it would bring
  back. It says "drops pick" instead if it would set aside your pick on the other side, and "none"
  if no trip passes the filters then.
- When nothing fits, each suggestion lifts one filter, or a leg's two ranges of hours together. It's
  priced with nothing picked. If it would bring back picks that cost more, it gives their price too.
- "Fly home at any time" turns the dinner switch off. So while that's on, "Fly home at any time before
  dinner" is suggested too, if it finds a trip. It clears the return's range for leaving, and makes its
  landing "by 18:00". Suggestions are listed cheapest first, and at the same price it comes before "Fly
  home at any time".
- Clicking a pin replaces your search and picks with its own, and lifts the filters that it breaks.
  The return becomes your first pick, whichever leg you had picked first.
- The filters' button counts the filters that are set. A leg's two ranges of hours count once, and the
  dinner switch is part of the return's.
- With the dinner switch on, a pin or a week that lands outside your range but by 18:00 makes that
  range "by 18:00", and the switch stays on. One that lands later clears the range and the switch.
- Pins don't show their year, and stay once they're past, so pins from two years can have the same
  dates.
- A saved pin or a link's pick that breaks these rules for journeys is passed over. So is a pin that
  the timetable no longer has, which stays in storage, unseen. A pin holds only flight numbers and
  days, so editing timetable.txt can hide it or change its times.
- Leaving after the day home moves the whole trip. Both the day home and the trip's length are counted
  from when "Leave on" got the focus.
- While the form makes no sense, the lists keep the search from before that city was chosen, or from
  before that date's field got the focus.
- The timetable runs from 2020 to 2099, past days included, with today's daylight saving rules.
- On a phone of 320 by 640 with no pins, the page opens with the first journey's times and price in
  sight, unless a link brings the notice of a pick that's set aside. On one that's 390 wide, two pins'
  prices and times there are in sight at once.
- In a window at least 320 wide and 375 high, whatever is picked or pinned, every listed journey can
  be read and picked, by touch and by keyboard. With the lists side by side, a pick or a marked
  partner stays in sight as its list scrolls, unless that list has room for fewer than about three
  rows. With one list in a window under 448 high, the rulers scroll away, and under 368 wide so do the
  tabs.

### What more money buys

- It weighs every pair that passes the filters. One pair beats another if it costs no more, gives no
  less time there, and is better in one of the two. The steps are the unbeaten pairs, cheapest first.
- Of pairs that are equal in both, the step is the one with the least traveling, then the one that's
  home soonest, and then always the same one.
- Each step after the first says what it adds to the one before. Its dollars per extra hour are
  rounded up.
- "All hours" or "Waking hours" (07:00 to 22:00) decides the steps, and every time there that's shown
  among them. The filter on time there, the lists, the bar and the pins still count all hours.
- "Keep my return", or outbound, weighs only pairs that have your first standing pick. It's ticked
  each time the steps open, and unticking it changes no pick.
- The two day boxes add the day before you leave and the day after you're home, in every combination,
  if the timetable has those days. They change neither the lists nor the bar. A journey on such a
  day is marked. The boxes stay ticked after "Choose", and then count from the new dates.
- The chart picks out as "Best value" each step that has the fewest dollars per extra hour.
- With both legs picked, the dearest step that costs no more than your trip is marked if it beats it.
  The verdict says what you'd save and gain, and leaves out either if it's nothing.
- "Choose" moves the search to the step's dates and picks both journeys, and changes no filter. The
  side of your first standing pick stays first. With none, the return is first.
- "Pin" changes no search or pick. A pinned step says "Pinned", and is unpinned where any pin is.

### A week earlier or later

- Each of the Itinerary's two buttons stands for the same flight numbers, every one leaving seven
  days away by its own airport's calendar. It shows that trip's dates, and its price at those days'
  fares, with any discount.
- The dates are that trip's own. If a clock change takes the last landing across midnight, the day
  home moves by six days or eight.
- A week is "not available" if it leaves or gets home outside the timetable, or if a clock change
  makes it break a rule above, as by cutting a connection short. Its button then shows your own dates
  moved by seven days, and does nothing. A filter never makes a week unavailable.
- Clicking a week moves the search to its dates, picks both journeys and lifts the filters that it
  breaks. The side that you picked first stays first, and no pin changes. The Itinerary stays open
  with the focus on that button, even if it's now "not available".
- Moving back gives the trip that you began with, but doesn't put back a filter that was lifted.

## What's proved

These hold for any flights, filters and picks, short of numbers so large that they overflow. The
claims are in site/src/rules. They all take three things on trust, which are only tested:

- That the search finds every journey. So "lowest" and "unbeaten" mean among the journeys found.
- Each flight's departure time and fare on a given day, and each airport's offset from UTC.
- That the page shows what these rules answer, and that each button does what it says.

### Prices and filters

- **Every lowest price belongs to a real pair that passes the filters,** and no such pair costs less.
  - A row's price is the lowest with that journey and your pick on the other side, and the partner
    that's marked gives that price. No journey that has such a pair is left out of its list.
  - The bottom bar's price is the lowest with your picks.
  - A nearby day's price is the lowest that its list would have. It says "none" just when it has no
    trips, and "drops pick" just when it has some but would set your other pick aside.
  - A suggestion's price is the lowest once you've taken it, with nothing picked. Every suggestion
    that would help is offered, and none takes a trip away. Which filters it lifts is only tested.
  - With the dinner switch on, if a suggestion would gain you a trip that lands by 18:00, there's one
    that gains it and leaves the switch on. At the same price, "Fly home at any time before dinner"
    comes before "Fly home at any time".
- A pair's price follows the rule above, and is never negative or more than its fares.
- A pair passes just when it meets every filter and its return can be caught.
- Turning on the dinner switch leaves only pairs that land by 18:00, and takes away none that do.
- When filters are lifted for a pin or another week, its trip gets through, and the filters that it
  meets stay. A range of hours counts as one filter. **A trip that lands by 18:00 never turns the
  dinner switch off.** If the switch is on and such a trip breaks the range for landing, that range
  becomes "by 18:00".
- A pick stands only if it's one of the search's journeys and has a pair. Your first pick then always
  stands, and so does your second if it goes with the first. No pick empties a list.
- Sorting a list puts it in the order asked for, and loses no row.

### Journeys and times

- **No journey has a connection shorter than that airport's minimum,** or breaks the limits on
  stops, waits and repeated airports. That covers journeys from saved pins and from links too. The
  limit on distance is only tested.
- A search's journeys join its two cities. Those out leave on its first day, which rests on a check
  below, and those back land on its last.
- A wait is overnight just when some minute of it is from 01:00 to 05:00, by the clock as it stood on
  landing. That a clock change during the wait makes no difference is only tested.
- A flight's takeoff and landing are each on their own airport's clock.
- **Durations are exact to the minute,** across time zones and midnight. A journey's is the sum of its
  flights and waits, and the two journeys and the stay add up to the whole time away.

### The steps

- **Every step is a real pair** that passes the filters and has the pick that you keep, on days that
  you allow and the timetable has. Its price and time there are that pair's own. Counting waking
  hours is only tested.
- No such pair beats a step, and each is equaled or beaten by one. Of equal pairs, the step has the
  least traveling, and then is home soonest.
- Each step costs more than the one before and gives more time. What it adds is the difference, and
  its dollars per extra hour are rounded up.
- A marked step beats your trip, and is the dearest that costs no more. If none is marked, no step
  beats your trip.
- Choosing a step gives exactly that trip at that price, with the same filters and the same side first.

### The weeks

- **Another week has the timetable's flights of the same numbers, each seven days away.**
- Moving there gives exactly that trip at its price, with the same side first. That rests on a check
  below.
- A week is never refused if you could pick those flights by changing the dates, with no filters.
- **After moving a picked trip by a week, the way back is available, and gives that same trip.**

## What's checked as it runs

- That a clock change hasn't moved a flight's departure to another day. It's checked for every
  flight that's made, and the proof that a journey leaves on the search's day rests on that check.
- That each flight joins two different airports and takes some time. The timetable is read as the
  page is built, so a mistake there stops the build.
- That another week's return can be caught, its dates are in the timetable, and a search of them finds
  both journeys. It's checked for every week before it's offered, and the proof that moving gives that
  trip rests on that check.

## What's only tested

- The offsets themselves. They're compared with the tz database at every hour of 2027, and on every
  day and at every clock change from 2020 to 2099. Every flight of 2027 leaves at its listed time.
- That the search finds every journey within the rules, and none that flies too far. Both lists are
  compared with brute force on all 182 routes, on an ordinary day and at each of the year's six clock
  changes. How far the return list looks back and ahead is tested on all routes, on the 13 days
  around each change, which between them have every kind of day that the weekly timetable has.
- That a saved id gives a journey just when the search would offer it. It's compared with the same
  brute force on one day's chains of flights from every airport.
- Overnight waits and waking hours across clock changes, against the clocks read minute by minute.
- Reading the timetable, each day's fares, and the distances.
- Reading the most to pay, and that a slip leaves it as it was, with a message.
- That the page passes the right search, filters and picks to these rules, remembers a pick that's
  set aside, and draws, saves and writes in its address what they answer. Page tests read its figures
  back, and compare most of them with ones that were worked out separately.
- That the row with the focus is in sight, and that words fit their boxes, at five sizes of window.
- That every journey can be read and picked, by swiping and by Tab. That's tried on phones held
  sideways, in short laptop windows, and at four widths from 320, at 375 high and at drawn heights.
- The steps' chart and its "Best value", the mark on other dates, what you'd save and gain, and which
  of two pairs that tie in every way is shown. That the steps work by keyboard, and fit windows from
  320 pixels wide.
- That a clock change makes a week unavailable just when it breaks a rule. It's compared with the brute
  force at each of 2027's six changes, on one route for each.
- The weeks' buttons: their dates, the focus, the keyboard, and that they change no pin.
- What's in sight on a phone: the weeks' buttons, and with or without touch, the first journey and two
  pins.

Speed was measured by hand. The route with the most pairs is Boston to San Francisco, which has about
23,000 with both day boxes ticked and no filters. Its steps open in 0.1 to 0.2 seconds. Its
Itinerary opens in 0.1 seconds, and moving a week, which redraws both lists, takes 0.3 to 0.4.

## The code

In site/src, rules/ has the rules and timetable.txt, with no vars or views. finder.stet and
pins.stet have the state, and views/ has each part of the page beside its styles.

It uses Stet's look, icons, range slider, dialogs, tabs, toasts, tooltips and data table. It leaves
out the combobox, since 14 cities fit a plain select. The data table compares the pins and lists the
steps, but doesn't draw the two lists, where a row is one button round a timeline and has no columns.
The steps' chart is drawn by hand, since Stet has no part for charts.
