// Restarts the handlers from their saved progress, with another schedule or another clock.

import clock { FakeClock }
import io
import rotation { BallotCutover, Calendar, Cutover, RefusedProgress, RepeatedHandler, Rotation }
import system { FakeDisk }
import time { Date }
import ../samples { abc, local, moment, zone_named }
import ./office { AnyCutover, Office, Records }
import ./starts { describe, refusal, run_through, start, try_start }

with Office = Records {}, Clock = FakeClock.new()

fn october(day: Int) -> Date { Date { year: 2026, month: 10, day } }

// From October 19 to 23, 2026, when the clocks don't change.
fn work_week(closed: [Int] = [], base_order: List<Text> = ["A", "B", "C"]) -> Rotation {
  calendar = Calendar { first: october(19), last: october(23), closed: closed.map(october) }
  Rotation.new(base_order, calendar, zone_named("America/Chicago"))
}

fn differs(day: Int, handler: Str = "preview") -> RefusedProgress {
  RefusedProgress { handler, run_again_from: october(day), reason: :schedule_differs }
}

fn ahead(day: Int) -> RefusedProgress {
  RefusedProgress { ..differs(day), reason: :ahead_of_clock }
}

fn both(day: Int) -> RefusedProgress { RefusedProgress { ..differs(day), reason: :both } }

test "closing a day before one that's been published is refused, until that's cut back" {
  run_through("10-21", work_week())
  expect refusal(work_week([20]), local("10-21T06:00:00")) == differs(21)

  Office.cut_back("preview", october(21))
  expect start(work_week([20]), local("10-21T06:00:00"), 1h)
    == ["10-21 06:00:00 for 21 #2 Mayor: B C A"]
  expect start(work_week([20]), local("10-21T07:00:00"))
    == ["10-22 00:00:00 for 22 #3 Mayor: C A B", "10-23 00:00:00 for 23 #4 Mayor: A B C"]
}

test "reopening a past day or changing the base order is refused" {
  run_through("10-21", work_week([20]))
  expect refusal(work_week(), local("10-21T12:00:00")) == differs(20)
  expect refusal(work_week([20], ["A", "C", "B"]), local("10-21T12:00:00")) == differs(19)
}

test "a day that never ran is refused, though the latest ballot is right" {
  run_through("10-22", work_week([20]))
  expect refusal(work_week([21]), local("10-22T12:00:00")) == differs(20)
}

test "a new number is refused, though the date and the order are the same" {
  run_through("10-22", work_week())
  expect refusal(work_week([19, 20, 21]), local("10-22T12:00:00")) == differs(22)
}

test "closing the latest days after their runs is accepted" {
  run_through("10-21", work_week())
  expect start(work_week([20, 21]), local("10-21T20:00:00"))
    == ["10-22 00:00:00 for 22 #2 Mayor: B C A", "10-23 00:00:00 for 23 #3 Mayor: C A B"]
  expect start(work_week([20, 21]), local("10-23T12:00:00")).is_empty()

  // It did succeed for those two, so if they're reopened, only the days after them are wrong.
  expect refusal(work_week(), local("10-23T12:00:00")) == differs(22)
}

test "closing a day after the latest saved one is accepted" {
  run_through("10-21", work_week())
  expect start(work_week([22]), local("10-21T20:00:00"))
    == ["10-23 00:00:00 for 23 #4 Mayor: A B C"]
}

test "an earlier election's progress skips nothing, and doesn't spoil what's saved after it" {
  calendar = Calendar {
    first: Date { year: 2024, month: 10, day: 31 },
    last: Date { year: 2024, month: 11, day: 4 },
  }

  earlier = Rotation.new(["X", "Y"], calendar, zone_named("America/Chicago"))
  expect start(earlier, moment("2024-11-05T00:00:00Z")).size == 5
  expect start(work_week(), local("10-12T09:00:00"), 24h * 9) == [
    "10-19 00:00:00 for 19 #1 Mayor: A B C",
    "10-20 00:00:00 for 20 #2 Mayor: B C A",
    "10-21 00:00:00 for 21 #3 Mayor: C A B",
  ]

  expect start(work_week(), local("10-21T12:00:00"))
    == ["10-22 00:00:00 for 22 #4 Mayor: A B C", "10-23 00:00:00 for 23 #5 Mayor: B C A"]
}

test "the first wrong handler in the list is named, and other names' progress is ignored" {
  run_through("10-21", work_week(), ["gone", "log"])
  run_through("10-21", work_week([20]), ["sites"])
  now = local("10-21T12:00:00")
  expect refusal(work_week([19]), now, ["new", "sites", "log"]) == differs(20, "sites")
  expect refusal(work_week([20]), now, ["sites", "log"]) == differs(21, "log")
  expect refusal(work_week([20]), now, ["log", "gone"]) == differs(21, "log")
  expect start(work_week([20]), now, 1h, ["sites"]).is_empty()
}

test "a repeated name is refused before any progress is" {
  run_through("10-21", work_week())
  expect start(work_week([20]), local("10-21T12:00:00"), 1h, [
    "preview", "log", "log",
  ]) fails RepeatedHandler { name: "log" }
}

test "progress goes through a file, whatever the candidates' names hold"
    with Fs, Disk, FileInfo, FileControl = FakeDisk.new() {
  rotation = work_week([], ["Smith, Jr.", `"Bo" Núñez`, "Line\nBreak"])
  run_through("10-21", rotation)
  io.save("preview", "{Office.saved()["preview"]}")

  Office.save("preview", io.read_text("preview"))
  expect start(rotation, local("10-21T12:00:00")).map(call => call.first_bytes(24))
    == ["10-22 00:00:00 for 22 #4", "10-23 00:00:00 for 23 #5"]
}

// Up to four of the five days are closed, so there's always an open one.
type Day = Int where 19 <= it <= 23
type Closures = List<Day> where it.size <= 4
type HalfDays = Int where 0 <= it <= 14

data Schedule { closed: Closures, is_reordered: Bool }

fn Schedule.rotation(self) -> Rotation {
  work_week(@closed, if @is_reordered { ["A", "C", "B"] } else { ["A", "B", "C"] })
}

// From the start of the 18th to the start of the 25th.
fn clock_at(half_days: HalfDays) -> Moment { local("10-18T00:00:00") + 12h * half_days }

test "however the schedule changes, a start that's accepted leaves no ballot unpublished" (
  starts: List<(HalfDays, Schedule)>,
) {
  var published = List<BallotCutover>()
  for (time, schedule) in starts.sorted_by(each => each.0) {
    rotation = schedule.rotation()
    if try_start(rotation, clock_at(time), 1h) is none { continue }
    published.append(Office.calls("preview").map(call => call.cutover))
    for cutover in rotation.cutovers.filter(cutover => cutover.at <= clock_at(time)) {
      expect published.has(cutover.as_ballot())
    }
  }
}

test "progress from a rehearsal with the clock set ahead is refused" {
  run_through("10-23", work_week())
  expect refusal(work_week(), local("10-12T09:00:00")) == ahead(19)
  expect refusal(work_week(), local("10-21T09:00:00")) == ahead(21)

  Office.cut_back("preview", october(21))
  expect start(work_week(), local("10-21T09:00:00")) == [
    "10-21 09:00:00 for 21 #3 Mayor: C A B",
    "10-22 00:00:00 for 22 #4 Mayor: A B C",
    "10-23 00:00:00 for 23 #5 Mayor: B C A",
  ]
}

test "progress that's wrong in both ways is refused with the earlier day" {
  run_through("10-23", work_week())
  expect refusal(work_week([20]), local("10-22T09:00:00")) == both(21)
  expect refusal(work_week([22]), local("10-20T09:00:00")) == both(20)
}

test "a saved day has begun at its midnight, and not before" {
  run_through("10-21", work_week())
  expect refusal(work_week(), local("10-20T23:59:59.999")) == ahead(20)
  expect start(work_week(), local("10-21T00:00:00"))[0] == "10-22 00:00:00 for 22 #4 Mayor: A B C"
}

test "a saved day that's now closed has to have begun too" {
  run_through("10-23", work_week())
  expect refusal(work_week([22, 23]), local("10-22T23:59:59.999")) == ahead(21)
  expect start(work_week([22, 23]), local("10-23T00:00:00")).is_empty()
}

test "a saved day stays begun when the clocks fall back into yesterday" {
  rotation = abc("America/St_Johns", "2010-11-06", "2010-11-08")
  expect start(rotation, moment("2010-11-07T00:00:00-02:30"), 1s).size == 2
  expect refusal(rotation, moment("2010-11-06T23:30:00-02:30")).run_again_from.day == 6

  yesterday_again = moment("2010-11-06T23:30:00-03:30")
  expect start(rotation, yesterday_again).size == 1
  expect refusal(rotation, yesterday_again).run_again_from.day == 7
}

test "progress that ends before the first open day is accepted, even ahead of the clock" {
  run_through("10-20", work_week())
  expect start(work_week([19, 20]), local("10-12T09:00:00")) == [
    "10-21 00:00:00 for 21 #1 Mayor: A B C",
    "10-22 00:00:00 for 22 #2 Mayor: B C A",
    "10-23 00:00:00 for 23 #3 Mayor: C A B",
  ]
}

test "a refusal's text gives the handler, the day and the reason" {
  opening = "preview has to run again from 2026-10-21, because its saved progress"
  expect "{differs(21)}" == "{opening} differs from the schedule"
  expect "{ahead(21)}" == "{opening} is ahead of the clock"
  expect "{both(21)}" == "{opening} differs from the schedule and is ahead of the clock"
}

test "whatever the clock has done, a start that's accepted runs at each midnight to come" (
  earlier_starts: List<(HalfDays, Schedule)>,
  time: HalfDays,
  schedule: Schedule,
) {
  for (then, planned) in earlier_starts { _ = try_start(planned.rotation(), clock_at(then), 1h) }

  rotation = schedule.rotation()
  calls = try_start(rotation, clock_at(time)) else return
  for cutover in rotation.cutovers_after(clock_at(time)) {
    expect calls.has(describe(cutover, cutover.at))
  }
}

// The rules for refusing, worked out from a plain list of the cutovers that have been run.
fn expected_refusal(ran: [Cutover], cutovers: [Cutover], now: Moment) -> RefusedProgress? {
  latest_day = try ran.map(cutover => cutover.date.day).max()
  if latest_day < cutovers[0].date.day { return none }

  today = 18 + (now - local("10-18T00:00:00")).seconds() / 86_400
  days = cutovers.map(cutover => cutover.date.day)
  missed = cutovers.filter(cutover => not ran.has(cutover)).map(cutover => cutover.date.day)
  first_missed = missed.filter(day => day <= latest_day).min()
  latest_begun = days.filter(day => day <= today).max() else days[0]
  match (first_missed, latest_day > today) {
    (none, false) => none
    (none, true) => ahead(latest_begun)
    (some(day), false) => differs(day)
    (some(day), true) => both(min(day, latest_begun))
  }
}

data Restart { time: HalfDays, schedule: Schedule, is_cut_back_if_refused: Bool }

test "any restarts are refused and run just as a plain list says" (restarts: List<Restart>) {
  var ran = List<Cutover>()
  for restart in restarts {
    rotation = restart.schedule.rotation()
    now = clock_at(restart.time)
    var owed = rotation.cutovers.filter(cutover => ran.all(done => done.date < cutover.date))
    if expected_refusal(ran, rotation.cutovers, now) is some(refused) {
      expect refusal(rotation, now) == refused
      if not restart.is_cut_back_if_refused { continue }

      Office.cut_back("preview", refused.run_again_from)
      ran.retain(cutover => cutover.date < refused.run_again_from)
      owed = rotation.cutovers.filter(cutover => cutover.date >= refused.run_again_from)
    }

    due = owed.filter(cutover => cutover.at <= now)
    expect start(rotation, now, 1h) == due.map(cutover => describe(cutover, now))
    ran.extend(due)

    // The same schedule is accepted again, and nothing is repeated.
    expect start(rotation, now + 1h, 1h).is_empty()
  }
}
