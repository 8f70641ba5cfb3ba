// Compares the package with a clerk who watches the clock, around real clock changes.

import rotation { Calendar, Rotation }
import time { Date }
import tzdata
import zone { Zone }
import ../samples { moment, zone_named }

// Every quarter of an hour, the clerk reads the date. The first time that it shows an open day, the
// top name goes to the bottom, unless that's the first open day.
fn expect_same_as_clerk(base: List<Text>, calendar: Calendar, zone: Zone) {
  rotation = Rotation.new(base, calendar, zone)
  var order = copy base, seen = List<Date>(), now = calendar.first.start_of_day() - 24h
  while now < calendar.last.start_of_day() + 48h {
    today = time.date(now + 1s * zone.offset_at(now).seconds)
    is_open = calendar.first <= today <= calendar.last and not calendar.closed.has(today)
    if is_open and not seen.has(today) {
      if not seen.is_empty() { order = order[1..] + order[..1] }
      seen.push(today)
      expect rotation.latest_cutover(now)?.at == now
    }

    expect rotation.order_at(now) == order
    now += 15m
  }

  expect rotation.cutovers.map(cutover => cutover.date) == seen
}

fn days_after(change: Moment, days: Int) -> Date { time.date(change + 24h * days) }

test "every zone agrees with the clerk around its changes in 2024" {
  set_time_limit(120s)
  var changes = 0
  for name in tzdata.names() {
    zone = zone_named(name)
    var after = moment("2024-01-01T00:00:00Z")
    while zone.next_change(after) is some(change) and change < moment("2025-01-01T00:00:00Z") {
      calendar = Calendar { first: days_after(change, -1), last: days_after(change, 1) }
      expect_same_as_clerk(["A", "B", "C"], calendar, zone)
      after = change
      changes += 1
    }
  }

  expect changes > 300
}

// These change at, just after or well away from midnight, by half an hour, an hour or two hours.
const odd_zones: List<Text> = [
  "America/Chicago",
  "America/Havana",
  "America/Sao_Paulo",
  "America/St_Johns",
  "Antarctica/Troll",
  "Asia/Beirut",
  "Australia/Lord_Howe",
]

type ZoneIndex = Int where 0 <= it < 7
type Candidates = Int where 1 <= it <= 6
type DaysFromChange = Int where -3 <= it <= 3

test "any closures around a change agree with the clerk" (
  zone_index: ZoneIndex,
  is_second_change: Bool,
  candidates: Candidates,
  closures: List<DaysFromChange>,
) {
  zone = zone_named(odd_zones[zone_index])
  since = moment(if is_second_change { "2010-07-01T00:00:00Z" } else { "2010-01-01T00:00:00Z" })
  change = zone.next_change(since) else panic("each of these zones changes twice in 2010")
  calendar = Calendar {
    first: days_after(change, -4),
    last: days_after(change, 3),
    closed: closures.map(days => days_after(change, days)),
  }

  expect_same_as_clerk(List.filled_by(candidates, n => "Candidate {n}"), calendar, zone)
}
