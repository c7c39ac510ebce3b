# Round Trips From Either End

A flight finder that lets you start with the leg you care about. It builds journeys among 14 real
cities from a made-up timetable, and shows the outbound and return lists side by side. It runs in
the browser, with no server. It's written in Stet, whose pages are experimental, and has only been
tried in Chromium.

    stet run --watch    # serves it at http://127.0.0.1:8080 (needs Node 22.15 or later)
    stet prove          # proves the claims
    stet test           # runs the tests, most page tests in Chromium
    stet release        # writes the site to site/dist

## Using it

1. Choose two cities, the day you leave and the day you want to **be home**. A Saturday red-eye that
   lands on Sunday is one of Sunday's returns.
2. Filter by local times, stops, overnight waits, airline, time there or price. The page starts by
   asking for 24 hours there, and one switch gets you home by dinner.
3. Pick from either list. The other narrows to what goes with your pick, and its "from" prices
   become exact. Click a pick again to drop it. Point at a row to see which partner gives its price.
4. Pin the pairs you like, and compare their hours at the destination.

Pins are kept in the browser. The address holds the search, the filters and the picks, so you can
send it to a friend.

## Its rules

- A journey has at most two stops, visits no airport twice, and flies no farther than 1.3 times the
  direct distance plus 2,000 km.
- A wait is at least its airport's minimum, and at most 6 hours. One wait may be overnight, which
  means that it reaches into 01:00 to 05:00 local time, and that one may last 15 hours.
- Turning round at the destination needs that airport's minimum too.
- A pair costs the sum of its fares. If one airline flies every flight both ways, its discount comes
  off, rounded down to a dollar.
- A pick that the filters rule out is set aside. It comes back if they're loosened before you pick
  again. If two picks only rule out each other, the one you made first stands.
- The timetable runs from 2020 to 2099, past days included, with today's daylight saving rules.

## What's proved

These hold for any flights, filters and picks, short of numbers so large that they overflow. The
claims are in site/src/rules.

- **Every lowest price belongs to a real pair.** The price of each row, and the one in the bottom
  bar, is that of a pair that passes the filters and keeps the other side's pick. No such pair among
  the journeys that were found costs less, and no journey that has one is left out of its list.
- A pair passes if it meets every filter, and only then. Its return can always be caught. Its price
  follows the rule above, and is never negative or more than its fares.
- **No journey has a connection shorter than that airport's minimum.** That's part of the `Journey`
  type, so it covers journeys from saved pins and from links too.
- **Durations are exact to the minute,** given each time's offset from UTC. A duration is the
  difference of the two local dates and clocks, less that of the offsets. A journey's is the sum of
  its flights and waits, and the two journeys and the stay add up to the whole time away.

## What's only tested

- The offsets themselves. They're compared with the tz database at every hour of 2027.
- That the search finds every journey within the rules. It's compared with brute force on three
  routes, including weekends when the clocks change.
- Exactly which waits count as overnight, the waking hours, which pick is set aside, the order of
  the lists, the prices on nearby days, and the suggestions when nothing fits.
- All that the page draws, saves and writes in its address. Page tests read its figures back and
  compare them with ones that were worked out separately.

## The code

In site/src, rules/ has the rules and timetable.txt, with no vars or views. finder.stet and
pins.stet have the state, and views/ has each part of the page beside its styles.

It uses Stet's look, icons, range slider, dialogs, tabs, toasts, tooltips and data table. It leaves
out the combobox, since 14 cities fit a plain select. The data table compares the pins, but doesn't
draw the two lists, where a row is one button round a timeline and has no columns.
