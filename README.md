# Round Trips From Either End

This page finds a round trip, and lets you start with the leg that you care about, such as the return
that gets you home for Sunday dinner. It lists outbound and return journeys side by side, each with
the lowest round-trip price that's still possible, and a pick in either list narrows the other. Its
14 cities are real, and its timetable is made up.

## Running it

The page runs in the browser, with no server. It's written in Stet, whose pages are experimental, and
has only been tried in Chromium.

    stet run --watch    # serves it at http://127.0.0.1:8080 (needs Node 22.15 or later)
    stet prove          # proves the claims
    stet test           # runs the tests, most page tests in Chromium
    stet release        # writes the site to site/dist

## Finding a trip

The page opens on Boston to San Francisco next weekend, and asks for at least 24 hours there.

1. Set "Leave on" to 15 January 2027, and "Be home on" to 17 January 2027.
2. Turn on "Home by Sunday dinner". That leaves 30 outbounds and 33 returns, from $385.
3. In the Return list, pick Sun 05:45 → Sun 16:12. The outbounds now have exact prices with it.
4. In the Outbound list, pick Fri 06:25 → Fri 11:26.
5. The bar at the bottom says "42h 19m in San Francisco" and "Round trip $431".

From there, "Pin trip" keeps the trip so that you can compare it with others. "Itinerary" shows its
flights, and their price a week earlier or later. "What more money buys" shows the *steps*, which are
the pairs that no other beats on both price and time there.

## What's proved and what's only tested

SPEC.md's three promises are proved.

1. **Every lowest price belongs to a real pair that passes the filters,** and no such pair costs less.
   That covers a row's price, the bar's, a nearby day's and a suggestion's.
2. **No journey has a connection shorter than that airport's minimum,** even one from a pin or a link.
3. **Durations are exact to the minute,** across time zones and midnight. A journey's is the sum of its
   flights and waits, and the two journeys and the stay add up to the whole time away.

The claims are in site/src/rules, and hold for any flights, filters and picks, short of numbers that
overflow. They all rely on three things that are only tested.

- The search finds every journey. So "lowest" and "unbeaten" mean among the journeys found.
- Each flight has the right departure time and fare, and each airport the right offset from UTC.
- The page shows what the proved code answers, and each button does what it says.

### Also proved

- **Journeys** keep the limits on stops, waits and repeated airports. They join the search's cities on
  its days, with each time on its own airport's clock. A wait is overnight just when the rule says,
  by the clock as it stood on landing.
- **A pair's price** follows its rule, and is never negative or more than its fares.
- **The filters** pass a pair just when it meets them all and its return can be caught. They count as
  none just when none is set. Lifting them lets the trip through, and keeps those that it meets.
- **The dinner switch** leaves only pairs that land by 18:00, and takes away none that do. While
  it's on, a pin or a week that lands by then leaves it on, and widens your range only to "by 18:00".
- **A pick** stands only if the search has it and it has a pair. Your first then always stands, and so
  does your second if it goes with the first. No pick empties a list.
- **A list** has every journey that has a pair with your pick, in the order asked for, and a marked
  partner gives its row's price. A nearby day says "none" or "drops pick" just when that's so.
- **Every suggestion** that would help is offered, in the order given below, and none takes a trip
  away. With the switch on, you never have to give up dinner to gain a trip that lands by 18:00.
- **The steps** are real pairs that you allowed, with their own figures. No such pair beats a step, and
  each is equaled or beaten by one. Ties, what a step adds and which step is marked follow their
  rules, and if none is marked, no step beats your trip. Choosing a step gives exactly that trip at
  that price, with the same filters and the same side first.
- **Another week** has the timetable's flights of the same numbers, each seven days away. It's never
  refused if you could pick them by changing the dates, with no filters. Moving there gives exactly
  that trip at its price, with the same side first, and the way back gives the trip that you had.

### Checked as it runs

- Every flight is checked to join two different airports and take some time. A mistake in
  timetable.txt stops the build.
- Every flight is checked not to have been moved to another day by a clock change. The proof that an
  outbound leaves on the search's day rests on that.
- Every week is checked to have a return that can be caught, dates in the timetable, and journeys that
  a search finds. The proof that moving there gives that trip rests on that.

### Only tested

- The offsets are compared with the tz database at every hour of 2027, and on every day and at every
  clock change from 2020 to 2099. Every flight of 2027 is checked to leave at its listed time.
- Both lists are compared with brute force, limit on distance included, on all 182 routes, on an
  ordinary day and at 2027's six clock changes. Weeks are compared with it on one route for each
  change, and saved ids on one day. The return list's reach is tried on 13 days round each change.
- Overnight waits and waking hours across clock changes are compared with the clocks, minute by minute.
- Examples cover the fares and distances, reading the timetable, links and the most to pay, and which
  filters a suggestion lifts. They also cover the steps' chart and verdict, and pairs that tie in
  every way.
- Page tests cover the other rules, such as the form, the pins, the address, the focus and the example
  above. They compare most figures with ones that were worked out separately.
- What's in sight and in reach is tried in Chromium, by touch and by keyboard, on phones held both
  ways and in short laptop windows. So is that words fit their boxes from 320 pixels wide, and that the
  steps and the weeks work by keyboard.

Speed was measured by hand on the route with the most pairs. Boston to San Francisco has about 23,000
with both day boxes ticked and no filters. Its steps open in 0.1 to 0.2 seconds and its Itinerary in
0.1, and moving a week takes 0.3 to 0.5.

## Its rules

### The search

- You choose the day that you leave and the day that you're **home**, so a Saturday red-eye is one of
  Sunday's returns.
- The timetable runs from 2020 to 2099, past days included, with today's daylight saving rules.
- Leaving after the day home moves the whole trip, counted from when "Leave on" got the focus. So from
  15 to 17 January, entering 5 February and then 4 February has you home on the 6th. If you leave the
  field between the two, the day home stays the 7th.
- While the form makes no sense, the lists keep the search from before that city was chosen, or from
  before that date's field got the focus.

### Journeys and prices

- A journey has at most two stops, visits no airport twice, and flies no farther than 1.3 times the
  direct distance plus 2,000 km.
- A wait is at least its airport's minimum, and at most 6 hours. One wait may be overnight, which
  means that it reaches into 01:00 to 05:00 local time, and that one may last 15 hours.
- Turning round at the destination needs that airport's minimum too.
- A pair costs the sum of its fares. If one airline flies every flight both ways, its discount comes
  off, rounded down to a dollar.

### The lists and your picks

- A row shows its lowest price with your pick on the other side, and the time there with the partner
  that gives that price. Pointing at a row marks that partner, and clicking a pick drops it.
- A pick that the filters rule out is set aside, and comes back if they're loosened. A new pick on
  either side forgets it. If two picks only rule out each other, the one that you made first stands.
- A nearby day shows the lowest price that its list would have, with any pick that it would bring
  back. It says "drops pick" if it would set aside your pick on the other side, and "none" if no trip
  passes the filters then.

### Filters

- You can filter by local times, stops, overnight waits, airline, time there and price.
- A range of hours holds on any day, so "Land at SFO by 12:00" lets through a Friday journey that
  lands on Saturday morning. A range can't cross midnight.
- In a narrow window the filters go behind a button that counts them. A leg's two ranges count once,
  and the dinner switch is part of the return's.
- The most to pay may have a leading "$", spaces round it, commas between thousands, and one or two
  digits of cents after a point, which are dropped. So "$1,200" and "450.99" are both taken. An empty
  field means no limit.
- Any other text, such as "45o", "4,50", "1.200" or "450.", leaves the limit as it was before the field
  got the focus. When you leave the field it shows the limit, and a message if your text wasn't
  understood. The message goes when you next type there or leave it, or when the limit changes. If you
  close the filters' sheet on such text, a notice says so.
- When nothing fits, each suggestion lifts one filter, or a leg's two ranges together. They're priced
  with nothing picked, and listed cheapest first. One that would bring back picks that cost more gives
  their price too.

### Dinner

- The switch is on whenever the return's range for landing ends by 18:00. It means dinner on your day
  home, so returns that land on Saturday are under Saturday in the nearby days.
- Turning it on or off moves that range's end to 18:00 or midnight. The range keeps its start, unless
  that would be at or after its end.
- Lifting that range gives up dinner only if it has to. With the switch on, a pin or a week that lands
  outside the range but by 18:00 makes it "by 18:00", and one that lands later clears it.
- "Fly home at any time" turns the switch off. So while it's on, "Fly home at any time before dinner"
  is suggested too if it finds a trip, and comes first at the same price. It clears the return's range
  for leaving, and makes its landing "by 18:00".

### Taking a step, a pin or a week

- Each moves the search to its trip's cities and dates, and picks both journeys.
- A pin makes the return your first pick. A step or a week keeps the side of your first standing pick
  first, or the return if you have none.
- A pin or a week lifts each filter that it breaks, and here each range of hours is one filter. Moving
  back a week doesn't restore them. A step changes no filter, and none of the three changes a pin.

### Pins and links

- Pins are kept in the browser, and one that you remove by its × has an Undo for ten seconds.
- Pins don't show their year, and stay once they're past, so two years' pins can have the same dates.
- A third of a second after a change, the address has the search, the filters, the steps' kind of
  hours and day boxes, and the picks for its two cities, even those set aside.
- A saved pin or a link's pick that breaks the rules for journeys is passed over. So is a pin that the
  timetable no longer has, which stays in storage, unseen. A pin holds only flight numbers and days,
  so editing timetable.txt can hide it or change its times.

### What more money buys

- It weighs every pair that passes the filters. One pair beats another if it costs no more, gives no
  less time there, and is better in one of the two. The steps are the unbeaten pairs, cheapest first.
- Of pairs that are equal in both, the step is the one with the least traveling, then the one that's
  home soonest, and then always the same one.
- Each step after the first says what it adds to the one before, with its dollars per extra hour
  rounded up. The chart picks out each step with the fewest as "Best value".
- "All hours" or "Waking hours" (07:00 to 22:00) decides the steps and the times there that they show.
  Time there counts all hours everywhere else.
- "Keep my return", or outbound, weighs only pairs that have your first standing pick. It's ticked
  each time the steps open.
- The two day boxes add the day before you leave and the day after you're home, in every combination,
  if the timetable has those days. A journey on such a day is marked. The boxes stay ticked after
  "Choose", and then count from the new dates.
- With both legs picked, the dearest step that costs no more than your trip is marked if it beats it.
  The verdict says what you'd save and gain, and leaves out either if it's nothing.
- Nothing here but "Choose" changes your search, picks, lists or bar. A step that you "Pin" says
  "Pinned", and is unpinned where any pin is.

### A week earlier or later

- Each of the Itinerary's two buttons stands for the same flight numbers, every one leaving seven days
  away by its own airport's calendar. It shows that trip's own dates and price. If a clock change takes
  the last landing across midnight, the day home moves by six days or eight.
- A week is "not available" if it leaves or gets home outside the timetable, or if a clock change makes
  it break a rule for journeys, but never because of a filter. Its button then shows your own dates
  moved by seven days, and does nothing.
- After a move, the Itinerary stays open with the focus on that button, even if it's now "not
  available". Moving back gives the trip that you began with.

### Small windows

- On a phone of 320 by 640 with no pins, the page opens with the first journey's times and price in
  sight, unless a link brings the notice of a pick that's set aside. On one that's 390 wide, two pins'
  prices and times there are in sight at once.
- In a window at least 320 wide and 375 high, whatever is picked or pinned, every listed journey can
  be read and picked, by touch and by keyboard.
- With the lists side by side, a pick or a marked partner stays in sight as its list scrolls, unless
  that list has room for fewer than about three rows. With one list in a window under 448 high, the
  rulers scroll away, and under 368 wide so do the tabs.

## The code

In site/src, rules/ has the rules and timetable.txt, with no vars or views. finder.stet and pins.stet
have the state, and views/ has each part of the page beside its styles. site/reach.css has whatever
stays put as rows scroll, so read it before you change a height. The tests share their data in
rules/samples.tests, and their ways of working the page in driving.tests. Spec functions, the numbers
in claims and rules/brute_force.tests repeat the code on purpose, so that they can check it.

The page uses Stet's look, icons, range slider, dialogs, tabs, toasts, tooltips and data table. It
leaves out the combobox, since 14 cities fit a plain select. The data table compares the pins and
lists the steps, but doesn't draw the two lists, where a row is one button round a timeline and has no
columns. The steps' chart is drawn by hand, since Stet has no part for charts.
