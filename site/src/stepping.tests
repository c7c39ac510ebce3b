import test_tabs { BrowserTab, css, open_tab, role }
import ./driving { choose, early_lark, january, picked, sunday_lark }

with test_tabs

pub const opener = "What more money buys"

fn steps(tab: BrowserTab) -> List<Text> {
  tab.texts(css(".cost, .time-there")).chunks(2).map(figures => figures.join(" "))
}

const january_steps: List<Text> = [
  "$385 26h 34m", "$389 32h 04m", "$427 36h 49m", "$431 42h 19m",
  "$506 42h 48m", "$516 42h 54m", "$527 44h 39m", "$564 44h 49m",
]

test "each step shows its journeys and figures, and what it adds to the one before" {
  tab = open_tab(january)
  tab.click(opener)
  expect steps(tab) == january_steps
  expect tab.texts(css(".way"))[2..4]
    == ["Fri 06:25 → Fri 11:26 Lark · DEN 37m", "Sat 19:30 → Sun 05:47 Lark · DEN 51m"]
  expect tab.texts(css(".traveling"))[1] == "15h 18m"
  expect tab.texts(css(".adds"))[..5] == [
    "The cheapest",
    "+$4 for +5h 30m $1 an hour",
    "+$38 for +4h 45m $8 an hour",
    "+$4 for +5h 30m $1 an hour",
    "+$75 for +29m $156 an hour",
  ]
}

test "the steps keep to her budget, and say so when no trip fits" {
  tab = open_tab(january)
  tab.type("Most to pay, in $", "430")
  tab.click(opener)
  expect steps(tab) == january_steps[..3]

  tab.click("Close")
  tab.type("Most to pay, in $", "360")
  tab.click(opener)
  expect steps(tab).is_empty() and tab.has_text(css(".summary"), "No trip fits")
}

test "choosing a step closes the steps and picks both its journeys" {
  tab = open_tab(january)
  tab.click(opener)
  tab.click("Choose the $431 trip")
  expect tab.count(role(:dialog)) == 0 and picked(tab) == [early_lark, sunday_lark]
  expect tab.texts(css(".total")) == ["Round trip $431"]
}

test "pinning a step changes no pick, and the step shows that it's pinned" {
  tab = open_tab(january)
  choose(tab, "inbound", sunday_lark)
  tab.click(opener)
  tab.click("Pin the $431 trip")
  tab.click("Close")
  expect tab.texts(css(".pin b")) == ["42h 19m there · $431"] and picked(tab) == [sunday_lark]

  tab.click(opener)
  expect tab.count("Pinned the $431 trip") == 1 and tab.count("Pin the $427 trip") == 1
}
