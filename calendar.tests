import ./samples { abc, day, three_contests, whole_ballot }

test "the open days include both ends, and leave out the closures" {
  calendar = Calendar {
    first: day("2028-02-27"),
    last: day("2028-03-02"),
    closed: [day("2028-03-01"), day("2028-02-28")],
  }

  expect calendar.open_days() == [day("2028-02-27"), day("2028-02-29"), day("2028-03-02")]
  expect calendar.is_open(day("2028-02-29")) and not calendar.is_open(day("2028-02-28"))
  expect not calendar.is_open(day("2028-02-26")) and not calendar.is_open(day("2028-03-03"))
}

test "a closure that's repeated or outside the period closes nothing more" {
  calendar = Calendar {
    first: day("2027-12-31"),
    last: day("2028-01-02"),
    closed: [day("2028-01-01"), day("2027-12-25"), day("2028-01-01"), day("2028-07-04")],
  }

  expect calendar.open_days() == [day("2027-12-31"), day("2028-01-02")]
}

test "a period that ends before it starts has no open days" {
  expect Calendar { first: day("2027-11-02"), last: day("2027-11-01") }.open_days().is_empty()
}

fn expect_election(closed: [Str], outside: [Str], cutovers: [Text]) {
  one = abc("America/Chicago", "2026-10-29", "2026-11-02", closed)
  expect one.calendar.closures_outside_period() == outside.map(day)
  expect whole_ballot(three_contests(), closed).calendar.closures_outside_period()
    == outside.map(day)
  expect one.cutovers.map(each => "{each.date.day} {each.order.join("")}") == cutovers
}

test "a closure inside the period isn't listed" {
  expect_election(["2026-10-31"], [], ["29 ABC", "30 BCA", "1 CAB", "2 ABC"])
}

test "a closure with the wrong year is listed, and closes nothing" {
  expect_election(["2025-10-31"], ["2025-10-31"], ["29 ABC", "30 BCA", "31 CAB", "1 ABC", "2 BCA"])
}

test "the closures outside the period are listed once each, in date order" {
  expect_election(
    ["2026-11-03", "2026-10-29", "2026-10-28", "2026-11-02", "2026-11-03", "2025-10-31"],
    ["2025-10-31", "2026-10-28", "2026-11-03"],
    ["30 ABC", "31 BCA", "1 CAB"],
  )
}

test "every closure is outside a period that ends before it starts" {
  closed: List<Date> = [day("2027-11-01"), day("2027-11-02")]
  expect Calendar { first: closed[1], last: closed[0], closed }.closures_outside_period() == closed
}
