// Runs handlers that have a time of day.

import clock { FakeClock }
import rotation { BallotHandler, BallotRotation, Calendar, RefusedBallotProgress, Stopped }
import sim
import tasks
import ../samples { abc, day, just_mayor, local, moment, one_contest, progress_of, zone_named }
import ./office { Office, Records, ballot_handler, handler, log_call, record, timed_orders }

with Office = Records {}, Clock = FakeClock { ms: local("10-12T12:00:00").ms() }

fn utc(time: Str) -> Moment { moment("2026-{time}Z") }

// Each start has a log of its own.
fn run(handlers: scope fn() -> List<BallotHandler>) {
  Office.clear_log()
  just_mayor().run_handlers(handlers, record, Office.saved())
}

fn run_until(stop: Moment, handlers: scope fn() -> List<BallotHandler>) {
  expect tasks.limit_waits(stop - Clock.now(), () => run(handlers)) fails Stopped {}
}

fn set_clock(now: Moment) { Clock.ms += (now - Clock.now()).ms() }

fn at_six() -> List<(Text, Moment)> {
  [
    ("ABC", utc("10-29T11:00:00")),
    ("BCA", utc("10-30T11:00:00")),
    ("CAB", utc("11-01T12:00:00")),
    ("ABC", utc("11-02T12:00:00")),
  ]
}

fn at_midnight() -> List<(Text, Moment)> {
  [
    ("ABC", utc("10-29T05:00:00")),
    ("BCA", utc("10-30T05:00:00")),
    ("CAB", utc("11-01T05:00:00")),
    ("ABC", utc("11-02T06:00:00")),
  ]
}

test "a handler runs at its time, for the same cutovers as one that runs at midnight" {
  run(() => [ballot_handler("sites").at(6, 0), ballot_handler("preview")])
  expect timed_orders("sites") == at_six()
  expect timed_orders("preview") == at_midnight()
  expect Office.runs(each("sites", "preview")).map(reported => reported.cutover)
    == just_mayor().cutovers
  expect Office.saved()["sites"] == Office.saved()["preview"]
  expect Clock.now() == utc("11-02T12:00:00")
}

test "one contest's handlers run at the same times" {
  one_contest().run_handlers(() => [handler("sites").at(6, 0), handler("preview")], _ => {})
  expect timed_orders("sites") == at_six()
  expect timed_orders("preview") == at_midnight()
  expect Clock.now() == utc("11-02T12:00:00")
}

test "a start before the time catches up on earlier days, while today's ballot is in force" {
  start = local("11-01T03:00:00")
  set_clock(start)
  run(() => [ballot_handler("sites").at(6, 0)])
  expect timed_orders("sites") == [("ABC", start), ("BCA", start)] + at_six()[2..]
  expect just_mayor().ballot_at(start).contests[0].lines == ["C", "A", "B"]
}

test "a start at or after the time catches up on today too" {
  start = local(each("11-01T06:00:00", "11-01T12:00:00"))
  set_clock(start)
  run(() => [ballot_handler("sites").at(6, 0)])
  expect timed_orders("sites") == [("ABC", start), ("BCA", start), ("CAB", start)] + at_six()[3..]
}

test "retries keep their delays past midnight" {
  run(() => [ballot_handler("log", 6).at(23, 59)])
  expect timed_orders("log")[..8]
    == [0s, 1s, 3s, 7s, 15s, 31s].map(delay => (Text("ABC"), local("10-29T23:59:00") + delay))
      + [("ABC", local("10-30T00:00:03")), ("BCA", local("10-30T23:59:00"))]
}

test "a handler that's busy at its time runs as soon as it can" {
  run(() => [
    BallotHandler
      .new("sites", cutover => if log_call("sites", cutover) == 1 { _ = tasks.sleep(26h) })
      .at(6, 0),
  ])

  expect timed_orders("sites") == at_six()[..1] + [("BCA", local("10-30T08:00:00"))] + at_six()[2..]
}

fn stop_before_the_second_run() {
  run_until(local("10-30T03:00:00"), () => [ballot_handler("sites").at(6, 0)])
  expect timed_orders("sites") == at_six()[..1]
  expect Office.saved()["sites"] == progress_of(just_mayor().cutovers[..1])
  set_clock(local("10-30T04:00:00"))
}

test "a run that a stop came before still waits for its time after a restart" {
  stop_before_the_second_run()
  run(() => [ballot_handler("sites").at(6, 0)])
  expect timed_orders("sites") == at_six()[1..]
}

test "it runs at once if the time has been removed, or changed to one that has passed" {
  stop_before_the_second_run()
  is_removed = each(true, false)
  run(() => [if is_removed { ballot_handler("sites") } else { ballot_handler("sites").at(2, 15) }])
  expect timed_orders("sites")[0] == ("BCA", local("10-30T04:00:00"))
}

test "a time can be added after today's run, which isn't refused or repeated" {
  run_until(local("10-30T03:00:00"), () => [ballot_handler("sites")])
  expect timed_orders("sites") == at_midnight()[..2]

  run(() => [ballot_handler("sites").at(6, 0)])
  expect timed_orders("sites") == at_six()[2..]
}

test "progress that's ahead of the clock is refused with the same day, whatever the time" {
  run_until(local("10-30T03:00:00"), () => [ballot_handler("sites")])
  set_clock(local("10-29T12:00:00"))
  hour = each(6, 18)
  expect run(() => [ballot_handler("sites").at(hour, 0)]) fails RefusedBallotProgress {
    handler: "sites",
    run_again_from: day("2026-10-29"),
    reason: :ahead_of_clock,
    titles: [],
  }
}

test "a retry waits for the time again if the clock is set back" {
  six = local("10-29T06:00:00")
  Clock.jump_after(six + 500ms - Clock.now(), -1h - 500ms)
  run(() => [ballot_handler("sites", 1).at(6, 0)])
  expect timed_orders("sites") == [("ABC", six)] + at_six()
}

test "after the clock jumps past the time, the run is at most a minute late" {
  set_clock(local("10-29T01:00:00"))
  Clock.jump_after(90s, 6h)
  jumped_to = Clock.now() + 90s + 6h
  run(() => [ballot_handler("sites").at(6, 0)])
  expect jumped_to <= timed_orders("sites")[0].1 <= jumped_to + 1m
}

test "00:00 is the same as no time" {
  run(() => [ballot_handler("sites").at(0, 0)])
  expect timed_orders("sites") == at_midnight()
}

test "a handler that's given two times runs once a day, at the second" {
  set_clock(local("10-28T12:00:00"))
  run(() => [ballot_handler("sites").at(6, 0).at(7, 30)])
  expect timed_orders("sites") == [
    ("ABC", local("10-29T07:30:00")),
    ("BCA", local("10-30T07:30:00")),
    ("CAB", local("11-01T07:30:00")),
    ("ABC", local("11-02T07:30:00")),
  ]
}

test "no handler runs if one is given a time that doesn't exist" {
  set_clock(local("11-03T00:00:00"))
  (hour, minute) = each((24, 0), (6, 60), (-1, 0), (6, -1))
  sim.allow_panics(1)
  expect tasks.isolated(() => run(() => [
    ballot_handler("preview"),
    ballot_handler("sites").at(hour, minute),
  ])) fails tasks.StopReport(_)

  expect timed_orders(each("preview", "sites")).is_empty()
}

test "a time that the clocks skip still gets its run, when they jump" {
  set_clock(moment("2026-03-01T00:00:00Z"))
  abc("America/Chicago", "2026-03-07", "2026-03-09")
    .run_handlers(() => [handler("backup").at(2, 30)], _ => {})
  expect timed_orders("backup") == [
    ("ABC", moment("2026-03-07T02:30:00-06:00")),
    ("BCA", moment("2026-03-08T03:00:00-05:00")),
    ("CAB", moment("2026-03-09T02:30:00-05:00")),
  ]
}

// In Nuuk, the clocks jump from 23:00 on March 28 to midnight.
test "a time that's skipped until midnight runs then, for the day that has just ended" {
  calendar = Calendar { first: day("2026-03-28"), last: day("2026-03-29") }
  nuuk = BallotRotation.new(just_mayor().contests, calendar, zone_named("America/Nuuk"))
  set_clock(utc("03-27T12:00:00"))
  nuuk.run_handlers(() => [ballot_handler("sites").at(23, 30)], record)

  jump = utc("03-29T01:00:00")
  expect timed_orders("sites") == [("ABC", jump), ("BCA", utc("03-30T00:30:00"))]
  expect Office.calls("sites").map(call => call.cutover.date) == [calendar.first, calendar.last]
  expect nuuk.ballot_at(jump - 1us).contests[0].lines == ["A", "B", "C"]
  expect nuuk.ballot_at(jump).contests[0].lines == ["B", "C", "A"]
}

test "a time that the clocks show twice gets one run, at the first" {
  run(() => [ballot_handler("backup").at(1, 30)])
  expect timed_orders("backup")[2..]
    == [("CAB", local("11-01T01:30:00")), ("ABC", local("11-02T01:30:00"))]
}

test "a start or a retry in the repeated hour doesn't wait for the second" {
  run_until(local("10-31T00:00:00"), () => [ballot_handler("backup").at(1, 30)])

  start = moment("2026-11-01T01:10:00-06:00")
  set_clock(start)
  run(() => [ballot_handler("backup", 1).at(1, 30)])
  expect timed_orders("backup")[..2] == [("CAB", start), ("CAB", start + 1s)]
}
