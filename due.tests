import zone { Offset }
import ./samples { day, moment, zone_named }

fn due(zone: Zone, date: Str, time: Str) -> Moment {
  time_of_day = TimeOfDay.parse(time) else panic("not a time of day: {time}")
  first_reaching(day(date), time_of_day, zone.start_of_day(day(date)), zone)
}

test "a time is read from the clocks, and isn't counted from midnight" {
  chicago = zone_named("America/Chicago")
  expect due(chicago, "2026-10-30", "06:00") == moment("2026-10-30T06:00:00-05:00")
  expect due(chicago, "2026-11-01", "06:00") == moment("2026-11-01T06:00:00-06:00")
  expect due(chicago, "2026-03-08", "06:00") == moment("2026-03-08T06:00:00-05:00")
}

test "a time that the clocks skip comes when they jump" {
  expect due(zone_named("America/Chicago"), "2026-03-08", each("02:00", "02:30", "02:59", "03:00"))
    == moment("2026-03-08T03:00:00-05:00")
}

test "that may be the first instant of its day, or of the next" {
  expect due(zone_named("America/Havana"), "2026-03-08", each("00:00", "00:30"))
    == moment("2026-03-08T01:00:00-04:00")
  expect due(zone_named("America/Nuuk"), "2026-03-28", "23:30")
    == moment("2026-03-29T00:00:00-01:00")
}

test "a time that the clocks show twice comes at the first" {
  chicago = zone_named("America/Chicago")
  expect due(chicago, "2026-11-01", "01:00") == moment("2026-11-01T01:00:00-05:00")
  expect due(chicago, "2026-11-01", "01:59") == moment("2026-11-01T01:59:00-05:00")
  expect due(chicago, "2026-11-01", "02:00") == moment("2026-11-01T02:00:00-06:00")
}

test "the clocks may fall back into yesterday before the time comes" {
  st_johns = zone_named("America/St_Johns")
  expect due(st_johns, "2010-11-07", "00:00") == moment("2010-11-07T00:00:00-02:30")
  expect due(st_johns, "2010-11-07", "00:01") == moment("2010-11-07T00:01:00-03:30")
}

test "the clocks may change several times before it comes" {
  zone = Zone.from_changes(Offset { seconds: 0, name: "A" }, [
    (moment("2026-06-01T02:00:00Z"), Offset { seconds: -3600, name: "B" }),
    (moment("2026-06-01T04:00:00Z"), Offset { seconds: -3600, name: "C" }),
    (moment("2026-06-01T06:00:00Z"), Offset { seconds: 7200, name: "D" }),
  ])

  expect due(zone, "2026-06-01", "06:00") == moment("2026-06-01T06:00:00Z")
  expect due(zone, "2026-06-01", "09:00") == moment("2026-06-01T07:00:00Z")
}

test "the first and the last day that can be open have their times" {
  expect due(zone_named("Etc/GMT-14"), "0001-01-01", "00:01") == moment("0001-01-01T00:01:00+14:00")
  expect due(zone_named("America/Chicago"), "9998-12-31", "23:59")
    == moment("9998-12-31T23:59:00-06:00")
}
