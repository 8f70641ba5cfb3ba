// Runs and restarts handlers for a whole ballot.

import clock { FakeClock }
import rotation {
  Ballot, BallotCutover, BallotHandler, Contest, Mismatch, RefusedBallotProgress, RefusedProgress,
  RepeatedHandler,
}
import sim
import ../samples {
  council, day, just_mayor, local, mayor, measure, one_contest, three_contests, whole_ballot,
}
import ./office { Down, Office, Records, ballot_handler, log_call, record }
import ./starts { describe, described_calls, refusal, run_through, start }

with Office = Records {}, Clock = FakeClock.new()

const sunday_noon = local("11-01T12:00:00")

fn refused(
  date: Str,
  titles: List<Text>,
  reason: Mismatch = :schedule_differs,
) -> RefusedBallotProgress {
  RefusedBallotProgress { handler: "preview", run_again_from: day("2026-{date}"), reason, titles }
}

const rest = "Write-in Write-in; Measure 1: Yes No"
const day_1 = "#1 Mayor: A B C Write-in; Council: D E " + rest
const day_2 = "#2 Mayor: B C A Write-in; Council: E D " + rest
const day_3 = "#3 Mayor: C A B Write-in; Council: D E " + rest
const day_4 = "#4 Mayor: A B C Write-in; Council: E D " + rest

test "each handler runs once for each cutover, and every retry gets the whole ballot" {
  Clock.ms = local("10-12T12:00:00").ms()
  whole_ballot().run_handlers(
    () => [
      ballot_handler("preview"),
      BallotHandler.new("sites", cutover => if log_call("sites", cutover) is 2 | 3 {
        fail Down {}
      }),
    ],
    record,
  )

  expect described_calls("preview") == [
    "10-29 00:00:00 for 29 {day_1}",
    "10-30 00:00:00 for 30 {day_2}",
    "11-01 00:00:00 for 1 {day_3}",
    "11-02 00:00:00 for 2 {day_4}",
  ]

  expect described_calls("sites") == [
    "10-29 00:00:00 for 29 {day_1}",
    "10-30 00:00:00 for 30 {day_2}",
    "10-30 00:00:01 for 30 {day_2}",
    "10-30 00:00:03 for 30 {day_2}",
    "11-01 00:00:00 for 1 {day_3}",
    "11-02 00:00:00 for 2 {day_4}",
  ]
}

test "a panic is retried like a failure" {
  sim.allow_panics(1)
  whole_ballot().run_handlers(
    () => [
      BallotHandler.new("log", cutover => if log_call("log", cutover) == 1 { panic("a bug") }),
    ],
    record,
  )

  expect Office.calls("log").map(call => call.cutover.open_day) == [1, 1, 2, 3, 4]
}

test "a report that fails stops the handlers" {
  expect whole_ballot()
    .run_handlers(() => [ballot_handler("preview")], _ => fail Down {}) fails Down {}
  expect Office.calls("preview").size == 1
}

test "a report that fails on a later day stops every handler, and its failure is passed on" {
  Clock.ms = local("10-29T12:00:00").ms()
  expect whole_ballot().run_handlers(
    () => [ballot_handler("log"), ballot_handler("notice").at(6, 0)],
    run => if run.cutover.date == day("2026-10-30") { fail Down {} },
  ) fails Down {}

  expect described_calls("log")
    == ["10-29 12:00:00 for 29 {day_1}", "10-30 00:00:00 for 30 {day_2}"]
  expect described_calls("notice") == ["10-29 12:00:00 for 29 {day_1}"]
}

test "an unchanged restart carries on with the next cutover" {
  run_through("11-01", whole_ballot())
  expect start(whole_ballot(), sunday_noon) == ["11-02 00:00:00 for 2 {day_4}"]
}

test "a refusal lists the contests that are new or changed, and then those that are gone" {
  run_through("11-01", whole_ballot())
  reordered = Contest { ..council(), base_order: ["E", "D"] }
  sheriff = Contest { ..measure(), title: "Sheriff" }
  expect refusal(whole_ballot([mayor(), reordered, measure()]), sunday_noon)
    == refused("10-29", ["Council"])
  expect refusal(whole_ballot([mayor(), council(), sheriff]), sunday_noon)
    == refused("10-29", ["Sheriff", "Measure 1"])
  expect refusal(whole_ballot([council(), mayor(), measure()]), sunday_noon) == refused("10-29", [])
  expect refusal(whole_ballot([sheriff, reordered]), sunday_noon)
    == refused("10-29", ["Sheriff", "Council", "Mayor", "Measure 1"])
}

test "whether a line is fixed only matters once the lines differ" {
  run_through("11-01", whole_ballot())
  all_rotate = Contest { title: "Mayor", base_order: ["A", "B", "C", "Write-in"] }
  expect refusal(whole_ballot([all_rotate, council(), measure()]), sunday_noon)
    == refused("10-30", ["Mayor"])
}

test "closing a day before one that's been published is refused, until that's cut back" {
  run_through("11-01", whole_ballot())
  closed = whole_ballot(three_contests(), ["2026-10-30", "2026-10-31"])
  expect refusal(closed, sunday_noon) == refused("11-01", ["Mayor", "Council"])

  Office.cut_back("preview", day("2026-11-01"))
  expect start(closed, sunday_noon)
    == ["11-01 12:00:00 for 1 {day_2}", "11-02 00:00:00 for 2 {day_3}"]
}

test "no contest is listed for a day that never ran, or if only the clock is wrong" {
  run_through("11-01", whole_ballot())
  expect refusal(whole_ballot(three_contests(), []), sunday_noon) == refused("10-31", [])
  expect refusal(whole_ballot(), local("10-30T12:00:00")) == refused("10-30", [], :ahead_of_clock)
}

test "the titles are from the first cutover that differs, even if the clock gives an earlier day" {
  run_through("11-01", whole_ballot())
  closed = whole_ballot(three_contests(), ["2026-10-30", "2026-10-31"])
  expect refusal(closed, local("10-29T12:00:00")) == refused("10-29", ["Mayor", "Council"], :both)
}

test "a new number is refused, though the date and the ballot are the same" {
  run_through("11-01", whole_ballot([measure()]))
  expect refusal(whole_ballot([measure()], ["2026-10-29"]), sunday_noon) == refused("10-30", [])
}

test "a refusal's text lists the titles" {
  opening =
    "preview has to run again from 2026-10-29, because its saved progress differs from the schedule"
  expect "{refused("10-29", [])}" == opening
  expect "{refused("10-29", ["Judge, Place 2", "Mayor"])}"
    == "{opening}. These contests differ: Judge, Place 2; Mayor"
}

test "a repeated name is refused before any progress is" {
  run_through("11-01", whole_ballot())
  expect start(whole_ballot([mayor()]), sunday_noon, 1h, [
    "preview", "log", "log",
  ]) fails RepeatedHandler { name: "log" }
}

// The version before whole ballots saved this.
const one_contest_progress =
  `ac05e253 {"ballots":{"2026-10-29":{"open_day":1,"order":["A","B","C"]},`
    + `"2026-10-30":{"open_day":2,"order":["B","C","A"]}}}`

test "one contest's old progress is still accepted for it, but not for a whole ballot" {
  Office.save("preview", one_contest_progress)
  noon = local("10-30T12:00:00")
  expect refusal(just_mayor(), noon) == refused("10-29", [])
  expect start(one_contest(), noon)
    == ["11-01 00:00:00 for 1 #3 Mayor: C A B", "11-02 00:00:00 for 2 #4 Mayor: A B C"]
}

test "a whole ballot's progress isn't accepted for one contest" {
  run_through("10-30", just_mayor())
  expect refusal(one_contest(), local("10-30T12:00:00")) == RefusedProgress {
    handler: "preview",
    run_again_from: day("2026-10-29"),
    reason: :schedule_differs,
  }
}

// The rule for a refusal's titles, worked out one title at a time.
fn expected_titles(now: Ballot, published: Ballot) -> List<Text> {
  var titles = List<Text>()
  for contest in now.contests {
    before = published.contests.first_where(each => each.title == contest.title)
    if before?.lines != contest.lines { titles.push(contest.title) }
  }

  for contest in published.contests {
    if now.contests.all(each => each.title != contest.title) { titles.push(contest.title) }
  }

  titles
}

// The rules for refusing, worked out from a plain list of the cutovers that have been run.
fn expected_refusal(
  ran: [BallotCutover],
  cutovers: [BallotCutover],
  now: Moment,
) -> RefusedBallotProgress? {
  latest = try ran.max_by(cutover => cutover.date)
  if latest.date < cutovers[0].date { return none }

  is_ahead = latest.at > now
  latest_begun = cutovers.last_where(cutover => cutover.at <= now)?.date else cutovers[0].date
  missed = cutovers.first_where(
    cutover => cutover.date <= latest.date and not ran.has(cutover)
  ) else {
    if not is_ahead { return none }
    return RefusedBallotProgress {
      handler: "preview",
      run_again_from: latest_begun,
      reason: :ahead_of_clock,
      titles: [],
    }
  }

  published = ran.first_where(cutover => cutover.date == missed.date)
  RefusedBallotProgress {
    handler: "preview",
    run_again_from: if is_ahead { min(missed.date, latest_begun) } else { missed.date },
    reason: if is_ahead { :both } else { :schedule_differs },
    titles: if published is some(cutover) {
      expected_titles(missed.ballot, cutover.ballot)
    } else {
      []
    },
  }
}

type Change = reorder_council | rotate_write_in | drop_first | add_sheriff | reverse_contests

fn contests_after(changes: [Change]) -> List<Contest> {
  var contests = three_contests()
  if changes.has(:reorder_council) { contests[1].base_order.reverse() }
  if changes.has(:rotate_write_in) {
    contests[0] = Contest { title: "Mayor", base_order: ["A", "B", "C", "Write-in"] }
  }

  if changes.has(:add_sheriff) {
    contests.push(Contest { title: "Sheriff", base_order: ["A"] })
  }

  if changes.has(:reverse_contests) { contests.reverse() }
  if changes.has(:drop_first) { _ = contests.remove(0) }
  contests
}

// Up to four of the five days are closed, so there's always an open one.
type DayIndex = Int where 0 <= it <= 4
type Closures = List<DayIndex> where it.size <= 4
type Changes = List<Change> where it.size <= 2
type HalfDays = Int where 0 <= it <= 14

const dates: List<Text> = ["2026-10-29", "2026-10-30", "2026-10-31", "2026-11-01", "2026-11-02"]

data Restart { time: HalfDays, closed: Closures, changes: Changes, is_cut_back_if_refused: Bool }

test "any restarts are refused and run just as a plain list says" (restarts: List<Restart>) {
  var ran = List<BallotCutover>()
  for restart in restarts {
    rotation =
      whole_ballot(contests_after(restart.changes), restart.closed.map(index => dates[index][..]))
    now = local("10-28T00:00:00") + 12h * restart.time
    var owed = rotation.cutovers.filter(cutover => ran.all(done => done.date < cutover.date))
    if expected_refusal(ran, rotation.cutovers, now) is some(expected) {
      expect refusal(rotation, now) == expected
      if not restart.is_cut_back_if_refused { continue }

      Office.cut_back("preview", expected.run_again_from)
      ran.retain(cutover => cutover.date < expected.run_again_from)
      owed = rotation.cutovers.filter(cutover => cutover.date >= expected.run_again_from)
    }

    due = owed.filter(cutover => cutover.at <= now)
    expect start(rotation, now, 1m) == due.map(cutover => describe(cutover, now))
    ran.extend(due)

    // The same schedule is accepted again, and nothing is repeated.
    expect start(rotation, now + 1m, 1m).is_empty()
  }
}
