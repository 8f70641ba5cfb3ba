import tzdata
import zone { Offset }
import ./samples { day, moment, zone_named }

fn due(zone: Zone, date: Str, text: Str) -> Moment {
  time_of_day = TimeOfDay.parse(text) else panic("not a time of day: {text}")
  first_reaching(day(date), time_of_day, zone.start_of_day(day(date)), zone)
}

test "a time is read from the clocks, and isn't counted from midnight" {
  chicago = zone_named("America/Chicago")
  expect due(chicago, "2026-10-30", "06:00") == moment("2026-10-30T06:00:00-05:00")
  expect due(chicago, "2026-11-01", "06:00") == moment("2026-11-01T06:00:00-06:00")
  expect due(chicago, "2026-03-08", "06:00") == moment("2026-03-08T06:00:00-05:00")
}

test "a time that the clocks skip comes when they jump" {
  expect due(zone_named("America/Chicago"), "2026-03-08", each("02:00", "02:30", "02:59", "03:00"))
    == moment("2026-03-08T03:00:00-05:00")
}

test "that may be the first instant of its day, or of the next" {
  expect due(zone_named("America/Havana"), "2026-03-08", each("00:00", "00:30"))
    == moment("2026-03-08T01:00:00-04:00")
  expect due(zone_named("America/Nuuk"), "2026-03-28", "23:30")
    == moment("2026-03-29T00:00:00-01:00")
}

test "a time that the clocks show twice comes at the first" {
  chicago = zone_named("America/Chicago")
  expect due(chicago, "2026-11-01", "01:00") == moment("2026-11-01T01:00:00-05:00")
  expect due(chicago, "2026-11-01", "01:59") == moment("2026-11-01T01:59:00-05:00")
  expect due(chicago, "2026-11-01", "02:00") == moment("2026-11-01T02:00:00-06:00")
}

test "the clocks may fall back into yesterday before the time comes" {
  st_johns = zone_named("America/St_Johns")
  expect due(st_johns, "2010-11-07", "00:00") == moment("2010-11-07T00:00:00-02:30")
  expect due(st_johns, "2010-11-07", "00:01") == moment("2010-11-07T00:01:00-03:30")
}

test "the clocks may change several times before it comes" {
  zone = Zone.from_changes(Offset { seconds: 0, name: "A" }, [
    (moment("2026-06-01T02:00:00Z"), Offset { seconds: -3600, name: "B" }),
    (moment("2026-06-01T04:00:00Z"), Offset { seconds: -3600, name: "C" }),
    (moment("2026-06-01T06:00:00Z"), Offset { seconds: 7200, name: "D" }),
  ])

  expect due(zone, "2026-06-01", "06:00") == moment("2026-06-01T06:00:00Z")
  expect due(zone, "2026-06-01", "09:00") == moment("2026-06-01T07:00:00Z")
}

test "the first and the last day that can be open have their times" {
  expect due(zone_named("Etc/GMT-14"), "0001-01-01", "00:01") == moment("0001-01-01T00:01:00+14:00")
  expect due(zone_named("America/Chicago"), "9998-12-31", "23:59")
    == moment("9998-12-31T23:59:00-06:00")
}

// A clerk has a job for each quarter of an hour of `date`, and reads the clock that often.
// Each job is done the first time that the clock shows its time, or any later one.
fn expect_same_as_clerk(date: Date, zone: Zone) {
  start = zone.start_of_day(date)
  var now = start
  for quarter in 0..96 {
    wanted = TimeOfDay { hour: quarter / 4, minute: quarter % 4 * 15, second: 0, ms: 0 }
    while (zone.to_local(now).date, zone.to_local(now).time) < (date, wanted) { now += 15m }
    expect first_reaching(date, wanted, start, zone) == now
  }
}

test "every zone's times of day agree with the clerk around its changes in 2024" {
  set_time_limit(120s)
  var changes = 0
  for name in tzdata.names() {
    zone = zone_named(name)
    var after = moment("2024-01-01T00:00:00Z")
    while zone.next_change(after) is some(change) and change < moment("2025-01-01T00:00:00Z") {
      for days in -1..=1 { expect_same_as_clerk(time.date(change + 24h * days), zone) }
      after = change
      changes += 1
    }
  }

  expect changes > 300
}

type Quarters = Int where -100 <= it <= 100
type Changes = List<(Quarters, Quarters)> where it.size <= 6

test "so do those of a zone whose clocks change by any amount, several times a day" (
  changes: Changes,
) {
  noon = moment("2026-06-01T12:00:00Z")
  zone = Zone.from_changes(
    Offset { seconds: 0, name: "A" },
    changes.map(((at, offset)) => (noon + 15m * at, Offset { seconds: 900 * offset, name: "B" })),
  )

  expect_same_as_clerk(time.date(noon), zone)
}
