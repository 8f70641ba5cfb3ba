import ./samples { day }

test "the open days include both ends, and leave out the closures" {
  calendar = Calendar {
    first: day("2028-02-27"),
    last: day("2028-03-02"),
    closed: [day("2028-03-01"), day("2028-02-28")],
  }

  expect calendar.open_days() == [day("2028-02-27"), day("2028-02-29"), day("2028-03-02")]
  expect calendar.is_open(day("2028-02-29")) and not calendar.is_open(day("2028-02-28"))
  expect not calendar.is_open(day("2028-02-26")) and not calendar.is_open(day("2028-03-03"))
}

test "a closure that's repeated or outside the period closes nothing more" {
  calendar = Calendar {
    first: day("2027-12-31"),
    last: day("2028-01-02"),
    closed: [day("2028-01-01"), day("2027-12-25"), day("2028-01-01"), day("2028-07-04")],
  }

  expect calendar.open_days() == [day("2027-12-31"), day("2028-01-02")]
}

test "a period that ends before it starts has no open days" {
  expect Calendar { first: day("2027-11-02"), last: day("2027-11-01") }.open_days().is_empty()
}
