import ./samples { day }

expect (first_day, last_day) == (day("2020-01-01"), day("2099-12-31"))

test "the first search is for a weekend that hasn't begun" {
  expect next_weekend(day("2027-01-14")).leave_day == day("2027-01-15")
  expect next_weekend(day("2027-01-15")).leave_day == day("2027-01-22")
  expect next_weekend(day("2027-01-17")).home_day == day("2027-01-24")
}
