import random
import test_tabs { BrowserTab, css, open_tab, role }
import ./driving {
  early_lark, evening_nonstop, january_at_any_hour, january_by_dinner, link_to, list_sizes,
  morning_nonstop, pick, picked, prices, red_eye, saturday_lark, sunday_lark, sunday_nonstop, tally,
  times, total,
}
import ./rules/airports { Airport }
import ./rules/samples { search_for }

with test_tabs

fn stay(tab: BrowserTab) -> List<Text> { tab.texts(css(".stay p")) }

test "README.md's example runs as shown" {
  set_time_limit(120s)
  tab = open_tab("/")
  tab.type("Leave on", "2027-01-15")
  tab.type("Be home on", "2027-01-17")
  tab.click("Home by Sunday dinner Land by 18:00")
  expect list_sizes(tab) == (30, 33) and total(tab) == "Trips from $385"

  pick(tab, "inbound", sunday_lark)
  expect prices(tab, "outbound")[..2] == ["$427", "$431"]
  pick(tab, "outbound", early_lark)
  expect stay(tab) == ["42h 19m in San Francisco"] and total(tab) == "Round trip $431"
}

test "each row has its lowest price, and names the partner that gives it" {
  tab = open_tab("/")
  tab.click("Clear filters")
  expect tally(tab, "outbound") == (76, 37_146)
  expect tally(tab, "inbound") == (76, 39_913)
  expect tab.texts(css("#outbound .headline"))[0] == "Fri 18:20 → Sat 08:16 16h 56m from $355"
  expect tab.texts(css("#outbound .route"))[0] == "Lark · DEN 9h 32m · overnight"
  expect tab.texts(css("#outbound .pairing"))[0] == "8% off with Sat 19:30 return"
}

test "each row has the time there with the partner that gives its price" {
  tab = open_tab(january_by_dinner)
  figures = css("#outbound li:nth-child(2) :is(.times, .price, .there)")
  expect tab.texts(figures) == [early_lark, "from $389", "32h 04m there"]
  expect tab.texts(css("#inbound .there"))[0] == "26h 34m there"

  pick(tab, "inbound", sunday_lark)
  expect tab.texts(figures) == [early_lark, "$431", "42h 19m there"]
}

test "either pick narrows the other list, and a second click takes it back" {
  tab = open_tab("/")
  tab.click("Clear filters")
  tab.type("Destination", "jfk")
  tab.type("Be home on", "2027-03-05")
  expect prices(tab, "outbound") == ["from $109", "from $111", "from $122", "from $125"]

  pick(tab, "inbound", "Fri 12:30 → Fri 13:44")
  expect times(tab, "outbound") == ["Fri 05:30 → Fri 06:49", "Fri 08:45 → Fri 10:04"]
  expect prices(tab, "outbound") == ["$110", "$111"]
  expect tab.texts(css(".count")) == ["2 of 4 journeys with your return", "5 of 5 journeys"]

  pick(tab, "inbound", "Fri 12:30 → Fri 13:44")
  pick(tab, "outbound", "Fri 17:10 → Fri 18:29")

  // The 18:55 leaves after she lands, but New York needs 70 minutes.
  expect times(tab, "inbound") == ["Fri 22:40 → Fri 23:54"]
  expect picked(tab) == ["Fri 17:10 → Fri 18:29"]
}

test "the return stays picked while she tries another day to leave, but not another city" {
  set_time_limit(120s)
  tab = open_tab("/")
  pick(tab, "inbound", sunday_nonstop)
  pick(tab, "outbound", evening_nonstop)
  tab.type("Leave on", "2027-03-04")
  expect picked(tab) == [sunday_nonstop]

  tab.click("Swap the cities")
  expect picked(tab).is_empty()
  expect tab.texts(css("#outbound h2 small")) == ["San Francisco to Boston"]
}

test "a search that makes no sense is explained, and leaves the lists alone" {
  set_time_limit(120s)
  (field, typed, problem) = each(
    ("Destination", "bos", "Choose two different cities."),
    ("Be home on", "2027-03-04", "You can't be home before you leave."),
    ("Leave on", "2019-12-31", "The timetable runs from 2020 to 2099."),
    ("Leave on", "2100-01-01", "The timetable runs from 2020 to 2099."),
    ("Leave on", "0202-03-05", "Fill in both dates."),
    ("Leave on", "", "Fill in both dates."),
  )
  tab = open_tab("/")
  pick(tab, "inbound", sunday_nonstop)
  tab.type(field, typed)
  expect tab.has_text(role(:alert), problem)
  expect picked(tab) == [sunday_nonstop]
}

test "leaving after the day home moves the whole trip, whatever was typed on the way" {
  set_time_limit(120s)
  tab = open_tab("/")
  tab.type("Leave on", "2027-01-05")
  tab.type("Leave on", "2027-11-05")
  expect tab.value("Be home on") == "2027-11-07"

  // The clocks go back during this red-eye, which takes as long as ever.
  expect tab.texts(css(".headline")).any(it => it.starts_with("Sat 22:40 → Sun 06:18 5h 38m"))
}

test "the whole trip moves from where it was when the day to leave got the focus" {
  set_time_limit(120s)
  (leaves_the_field, home_on, lowest) =
    each((false, "2027-02-06", "$340"), (true, "2027-02-07", "$356"))
  tab = open_tab(january_at_any_hour)
  tab.type("Leave on", "2027-02-05")
  expect tab.value("Be home on") == "2027-02-07" and total(tab) == "Trips from $376"

  if leaves_the_field { tab.click(css("h1")) }
  tab.type("Leave on", "2027-02-04")
  expect tab.value("Be home on") == home_on and total(tab) == "Trips from {lowest}"
}

test "each list has its own order" {
  tab = open_tab("/")
  tab.type("Order of the outbound list", "quickest")
  tab.type("Order of the return list", "leaves_last")
  expect times(tab, "outbound")[..2] == [morning_nonstop, evening_nonstop]
  expect times(tab, "inbound")[0] == "Sun 13:05 → Sun 23:44"
  tab.type("Order of the outbound list", "lands_first")
  expect times(tab, "outbound")[..2] == [morning_nonstop, early_lark]
}

test "the bar follows the trip from the first pick to the last" {
  tab = open_tab("/")
  expect total(tab) == "Trips from $371"
  pick(tab, "outbound", evening_nonstop)
  expect stay(tab) == ["Now pick your return."] and total(tab) == "Trips from $455"
  expect tab.is_disabled("Itinerary")

  // Heron takes 15% off $316 and $379.
  pick(tab, "inbound", sunday_nonstop)
  expect stay(tab) == ["34h 34m in San Francisco"] and total(tab) == "Round trip $591"
  expect tab.texts(css(".slot b")) == [evening_nonstop, sunday_nonstop]

  tab.click("Unpick the outbound")
  expect stay(tab) == ["Now pick your outbound."] and total(tab) == "Trips from $580"
}

test "the itinerary has each flight in its local time, and how the price is made up" {
  tab = open_tab("/")
  pick(tab, "outbound", early_lark)
  pick(tab, "inbound", saturday_lark)
  tab.click("Itinerary")
  expect tab.texts(css(".legs section:last-child p")) == [
    "19:30 San Francisco Sat 6 Mar, UTC−8",
    "Lark 832 · 2h 34m · $81",
    "23:04 Denver Sat 6 Mar, UTC−7",
    "51m to change in Denver, where the minimum is 35m",
    "23:55 Denver Sat 6 Mar, UTC−7",
    "Lark 803 · 3h 52m · $93",
    "05:47 Boston Sun 7 Mar, UTC−5",
  ]
  expect tab.texts(css(".stats dd")) == ["32h 04m", "$403", "−$32", "$371"]
  tab.press("escape")
  expect tab.count(role(:dialog)) == 0
}

test "nearby days show their lowest prices, which keep the other pick" {
  tab = open_tab("/")
  expect tab.texts(css("#outbound .days b")) == ["$304", "$336", "$371", "$403"]
  expect tab.texts(css("#inbound .days b")) == ["$385", "$371", "$377", "$345"]

  pick(tab, "inbound", red_eye)
  expect tab.texts(css("#outbound .days b")) == ["$349", "$410", "$444"]
  tab.click("Thu 4 Mar $410")
  expect tab.value("Leave on") == "2027-03-04" and prices(tab, "outbound")[0] == "$410"
}

test "a nearby day's price for the return keeps the outbound, and is what its list begins with" {
  tab = open_tab("/")
  pick(tab, "outbound", evening_nonstop)
  promised = tab.texts(css("#inbound .days button:last-child b"))[0]
  tab.click("Tue 9 Mar {promised}")
  expect tab.value("Be home on") == "2027-03-09" and picked(tab) == [evening_nonstop]
  expect prices(tab, "inbound")[0] == promised
}

test "a nearby day whose trips all need another return says so" {
  tab = open_tab(link_to(picks: [red_eye]))
  expect tab.texts(css("#outbound .days button"))[3..] == ["Sat 6 Mar drops pick", "Sun 7 Mar none"]
  tab.click("Sat 6 Mar drops pick")
  expect total(tab) == "Trips from $403"
  expect tab.has_text(css(".set-aside"), "Your Sat 22:40 return no longer fits.")
}

test "so does a nearby day on which her first pick would come back and push out the second" {
  tab = open_tab(link_to(picks: [evening_nonstop, red_eye]))
  tab.type("Leave on", "2027-03-04")
  tab.type("Least hours there", "26")
  expect tab.texts(css("#outbound .days button"))[3..] == ["Fri 5 Mar drops pick", "Sat 6 Mar none"]
}

test "pointing at a row marks the journey that gives it its price" {
  tab = open_tab("/")
  tab.hover(css("#outbound .times", text: evening_nonstop))
  expect tab.texts(css(".partner .times")) == [red_eye]
  tab.hover(css("h1"))
  expect tab.count(css(".partner")) == 0
}

test "no partner stays marked for a row that went from under the pointer" {
  tab = open_tab("/")
  tab.hover(css("#outbound .times", text: "Fri 18:20 → Sat 08:16"))
  tab.press_in("Nonstop", "enter")
  tab.click("Any")
  expect tab.count(css(".partner")) == 0
}

test "however a row that's pointed at goes, its partner isn't marked when it's back" {
  set_time_limit(120s)
  list = each("outbound", "inbound")
  (field, too_strict) = each(
    ("Most to pay, in $", "1"),
    ("Least hours there", "70"),
    ("Leave on", "2027-03-07"),
    ("Be home on", "2027-03-05"),
  )
  tab = open_tab("/")
  tab.click("Nonstop")
  before = tab.value(field)
  tab.hover(css("#{list} li:last-child"))
  expect tab.count(css(".partner")) == 1

  tab.type(field, too_strict)
  tab.hover(css("h1"))
  tab.type(field, before)
  expect tab.count(css(".leg li")) == 4 and tab.count(css(".partner")) == 0
}

test "a field keeps what's entered when it passes from a good value to a bad one" {
  tab = open_tab("/")
  tab.type("Destination", "ord")
  tab.type("Destination", "bos")
  expect tab.value("Destination") == "bos"
  expect tab.has_text(role(:alert), "Choose two different cities.")
}

test "choosing her home as the destination leaves the lists on the city before" {
  tab = open_tab("/")
  tab.type("Destination", "ord")
  tab.type("Destination", "bos")
  expect tab.texts(css("#outbound h2 small")) == ["Boston to Chicago"]
}

test "after any run of choosing cities, the lists have the last pair that made sense" {
  set_time_limit(120s)
  var rng = random.new(each(0..3))
  var home = Airport.bos, destination = Airport.sfo, listed = "Boston to San Francisco"
  tab = open_tab("/")
  tab.click("Nonstop")
  for _ in 0..15 {
    city = [Airport.bos, Airport.sfo, Airport.ord][rng.below(3)]
    match rng.below(5) {
      0 | 1 => {
        tab.type("Home", city.name)
        home = city
      }
      2 | 3 => {
        tab.type("Destination", city.name)
        destination = city
      }
      else => {
        tab.click("Swap the cities")
        (home, destination) = (destination, home)
      }
    }

    if home != destination { listed = "{home.city} to {destination.city}" }
    expect tab.texts(css("#outbound h2 small")) == [listed]
    expect tab.count(css(".problem")) == if home == destination { 1 } else { 0 }
  }
}

test "the tips on a timeline name its flights and its waits" {
  tab = open_tab(link_to(picks: ["Fri 18:20 → Sat 08:16"]))
  expect tab.attribute(css(".picked .flight:last-child"), "data-tip")
    == "Lark 820: DEN 06:30 → SFO 08:16"
  expect tab.attribute(css(".picked .wait"), "data-tip")
    == "9h 32m overnight in Denver, where the minimum is 35m"
  expect tab.texts(css("#outbound .midnight")) == ["Sat", "Sat"]
}

test "nothing that's clicked or typed makes the page panic" {
  set_time_limit(180s)
  open_tab(link_to(search_for(:hnd, :hnl, "2027-03-12", "2027-03-15"))).run_random_steps(100)
}
