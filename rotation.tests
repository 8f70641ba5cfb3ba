import ./samples { abc, day, moment, zone_named }

fn describe(cutovers: [Cutover]) -> List<Text> {
  cutovers.map(cutover => "{cutover.open_day} {cutover.date} {cutover.order.join("")}")
}

fn instants(rotation: Rotation) -> List<Moment> { rotation.cutovers.map(cutover => cutover.at) }

test "each open day shifts the order once, and a closed day doesn't" {
  closed: List<Str> = ["2027-10-18", "2027-10-21", "2027-10-22"]
  expect describe(abc("America/Chicago", "2027-10-18", "2027-10-24", closed).cutovers)
    == ["1 2027-10-19 ABC", "2 2027-10-20 BCA", "3 2027-10-23 CAB", "4 2027-10-24 ABC"]
}

test "a day of 23 hours has one cutover" {
  expect instants(abc("America/Chicago", "2027-03-13", "2027-03-15"))
    == ["2027-03-13T06:00:00Z", "2027-03-14T06:00:00Z", "2027-03-15T05:00:00Z"].map(moment)
}

test "a day of 25 hours has one cutover" {
  expect instants(abc("America/Chicago", "2027-11-06", "2027-11-08"))
    == ["2027-11-06T05:00:00Z", "2027-11-07T05:00:00Z", "2027-11-08T06:00:00Z"].map(moment)
}

test "a day whose midnight is skipped cuts over when the clocks jump" {
  expect instants(abc("America/Havana", "2024-03-09", "2024-03-11"))
    == ["2024-03-09T05:00:00Z", "2024-03-10T05:00:00Z", "2024-03-11T04:00:00Z"].map(moment)
}

test "a day with two midnights cuts over at the first" {
  expect instants(abc("America/Havana", "2024-11-02", "2024-11-04"))
    == ["2024-11-02T04:00:00Z", "2024-11-03T04:00:00Z", "2024-11-04T05:00:00Z"].map(moment)
}

test "a date that the zone skips has to be closed" {
  expect abc("Pacific/Apia", "2011-12-29", "2011-12-31") fails :date_skipped_by_zone(
    day("2011-12-30")
  )

  expect describe(abc("Pacific/Apia", "2011-12-29", "2011-12-31", ["2011-12-30"]).cutovers)
    == ["1 2011-12-29 ABC", "2 2011-12-31 BCA"]
}

test "a base order needs candidates, each listed once" {
  calendar = Calendar { first: day("2027-10-18"), last: day("2027-10-19") }
  utc = zone_named("UTC")
  expect Rotation.new([], calendar, utc) fails :no_candidates
  expect Rotation.new(["A", "B", "A"], calendar, utc) fails :repeated_candidate("A")
  expect Rotation.new(["A", "B", "C", "B"], calendar, utc) fails :repeated_candidate("B")
  expect describe(Rotation.new(["A"], calendar, utc).cutovers)
    == ["1 2027-10-18 A", "2 2027-10-19 A"]
}

test "a calendar needs an open day" {
  expect abc("UTC", "2027-10-19", "2027-10-18") fails :no_open_days
  expect abc("UTC", "2027-10-18", "2027-10-18", ["2027-10-18"]) fails :no_open_days
}

test "the years 1 to 9998 are accepted" {
  expect abc("Asia/Tokyo", "0001-01-01", "0001-01-02") succeeds
  expect abc("America/Chicago", "9998-12-30", "9998-12-31") succeeds
  expect abc("UTC", "0000-12-31", "0001-01-01") fails :year_out_of_range(day("0000-12-31"))
  expect abc("UTC", "9998-12-31", "9999-01-01") fails :year_out_of_range(day("9999-01-01"))
}

test "a problem names what has to be changed" {
  expect "{Problem.no_candidates}" == "the base order has no candidates"
  expect "{Problem.no_open_days}" == "the calendar has no open days"
  expect "{Problem.year_out_of_range(day("9999-01-01"))}"
    == "9999-01-01 isn't in the years 1 to 9998"
  expect "{Problem.repeated_candidate("Ito")}" == "the base order has Ito more than once"
  expect "{Problem.date_skipped_by_zone(day("2011-12-30"))}"
    == "the time zone skips all of 2011-12-30, so it has to be closed"
}

fn order_in_chicago(at: Str) -> Text {
  abc("America/Chicago", "2027-11-05", "2027-11-08", ["2027-11-07"]).order_at(moment(at)).join("")
}

test order_in_chicago {
  "2027-01-01T12:00:00-06:00"        => "ABC"
  "2027-11-05T00:00:00-05:00"        => "ABC"
  "2027-11-05T23:59:59.999999-05:00" => "ABC"
  "2027-11-06T00:00:00-05:00"        => "BCA"
  "2027-11-07T01:30:00-05:00"        => "BCA"
  "2027-11-07T01:30:00-06:00"        => "BCA"
  "2027-11-07T23:59:59.999999-06:00" => "BCA"
  "2027-11-08T00:00:00-06:00"        => "CAB"
  "2028-01-01T12:00:00-06:00"        => "CAB"
}

test "a clock that falls back into yesterday doesn't undo the shift" {
  rotation = abc("America/St_Johns", "2010-11-06", "2010-11-08")
  yesterday_again = moment("2010-11-06T23:30:00-03:30")
  expect rotation.zone.to_local(yesterday_again).date == day("2010-11-06")
  expect rotation.order_at(moment("2010-11-06T23:30:00-02:30")) == ["A", "B", "C"]
  expect rotation.order_at(moment("2010-11-07T00:00:00-02:30")) == ["B", "C", "A"]
  expect rotation.order_at(yesterday_again) == ["B", "C", "A"]
  expect describe(rotation.cutovers_after(yesterday_again)) == ["3 2010-11-08 CAB"]
}

test "a cutover stops being in the future at its own instant" {
  rotation = abc("UTC", "2027-10-18", "2027-10-19")
  midnight = moment("2027-10-18T00:00:00Z")
  expect rotation.latest_cutover(midnight - 1us) is none
  expect rotation.cutovers_after(midnight - 1us) == rotation.cutovers
  expect rotation.latest_cutover(midnight)?.date == day("2027-10-18")
  expect describe(rotation.cutovers_after(midnight)) == ["2 2027-10-19 BCA"]
  expect rotation.cutovers_after(midnight + 24h).is_empty()
}
