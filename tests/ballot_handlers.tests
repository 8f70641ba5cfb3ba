// Runs and restarts handlers for a whole ballot.

import clock { FakeClock }
import rotation {
  Ballot, BallotCutover, BallotHandler, BallotRotation, BallotRun, Contest, Handler, Mismatch,
  Progress, RefusedBallotProgress, RefusedProgress, RepeatedHandler, Stopped,
}
import sim
import tasks
import time { Date }
import ../samples {
  abc, ballot_text, council, day, mayor, measure, moment, three_contests, whole_ballot, zone_named,
}

// What outlives a restart: the text of each handler's progress, and a record of the calls.
shared port Office = Records { call, note, save, saved, take_calls, take_reports }

type Records { calls: List<Text> = [], reports: Int = 0, progress: Map<Text, Text> = Map() }

// Returns how many calls have been recorded, counting this one.
fn Records.call(edit self, handler: Str, call: Str) -> Int {
  @calls.push("{handler} {call}")
  @calls.count(each => each.starts_with(handler))
}

fn Records.note(edit self, run: BallotRun) {
  @reports += 1
  if run.outcome is :succeeded { @save(run.handler, "{run.progress}") }
}

fn Records.save(edit self, handler: Str, text: Str) { @progress[handler] = text }

fn Records.saved(self) -> Map<Text, Progress> {
  Map.of(
    @progress.entry_list(),
    entry => (entry.key, Progress.parse(entry.value) else panic("it's damaged")),
  )
}

fn Records.take_calls(edit self) -> List<Text> { replace(edit @calls, []) }

fn Records.take_reports(edit self) -> Int { replace(edit @reports, 0) }

with Office = Records {}, Clock = FakeClock.new()

// A time in Chicago in 2026, such as "11-01T12:00:00".
fn local(time: Str) -> Moment {
  moment("2026-{time}{if time < "11-01T02" { "-05:00" } else { "-06:00" }}")
}

data Down {}

fn describe(cutover: BallotCutover, now: Moment) -> Text {
  time = zone_named("America/Chicago").format("%m-%d %H:%M:%S", now)
  "{time} for {cutover.date.day} #{cutover.open_day} {ballot_text(cutover.ballot)}"
}

// "sites" fails its second and third calls.
fn publisher(name: Str) -> BallotHandler {
  BallotHandler.new(name, cutover => {
    calls = Office.call(name, describe(cutover, Clock.now()))
    if name == "sites" and calls is 2 | 3 { fail Down {} }
  })
}

// Runs the handlers from `now` for up to `time`, and returns their calls.
fn start(
  rotation: BallotRotation,
  now: Moment,
  time: Duration = forever,
  names: [Str] = ["preview"],
) -> List<Text> {
  Clock.ms += (now - Clock.now()).ms()
  tasks.limit_waits(
    time,
    () => rotation.run_handlers(() => names.map(publisher), Office.note, Office.saved()),
  ) catch Stopped {} {}

  _ = Office.take_reports()
  Office.take_calls()
}

fn run_through(date: Str, rotation: BallotRotation = whole_ballot()) {
  _ = start(rotation, local("{date}T00:00:00"), 1h)
}

fn cut_back(before: Date) {
  var progress = copy Office.saved()["preview"]
  progress.cut_back_before(before)
  Office.save("preview", "{progress}")
}

// Returns the refusal, which has to come before any wait, call or report.
fn refusal(
  rotation: BallotRotation,
  now: Moment = local("11-01T12:00:00"),
) -> RefusedBallotProgress {
  calls = start(rotation, now, forever, ["new", "preview"]) catch RefusedBallotProgress(refused) {
    expect Office.take_calls().is_empty() and Office.take_reports() == 0 and Clock.now() == now
    return refused
  }

  panic("the start was accepted, and made the calls {calls}")
}

fn refused(
  date: Str,
  titles: List<Text>,
  reason: Mismatch = :schedule_differs,
) -> RefusedBallotProgress {
  RefusedBallotProgress { handler: "preview", run_again_from: day("2026-{date}"), reason, titles }
}

const rest = "Write-in Write-in; Measure 1: Yes No"
const day_1 = "#1 Mayor: A B C Write-in; Council: D E " + rest
const day_2 = "#2 Mayor: B C A Write-in; Council: E D " + rest
const day_3 = "#3 Mayor: C A B Write-in; Council: D E " + rest
const day_4 = "#4 Mayor: A B C Write-in; Council: E D " + rest

test "each handler runs once for each cutover, and every retry gets the whole ballot" {
  calls = start(whole_ballot(), local("10-12T12:00:00"), forever, ["preview", "sites"])
  expect calls.filter(call => call.starts_with("preview")) == [
    "preview 10-29 00:00:00 for 29 {day_1}",
    "preview 10-30 00:00:00 for 30 {day_2}",
    "preview 11-01 00:00:00 for 1 {day_3}",
    "preview 11-02 00:00:00 for 2 {day_4}",
  ]

  expect calls.filter(call => call.starts_with("sites")) == [
    "sites 10-29 00:00:00 for 29 {day_1}",
    "sites 10-30 00:00:00 for 30 {day_2}",
    "sites 10-30 00:00:01 for 30 {day_2}",
    "sites 10-30 00:00:03 for 30 {day_2}",
    "sites 11-01 00:00:00 for 1 {day_3}",
    "sites 11-02 00:00:00 for 2 {day_4}",
  ]
}

test "a panic is retried like a failure" {
  sim.allow_panics(1)
  whole_ballot().run_handlers(
    () => [
      BallotHandler.new("log", cutover => if Office.call("log", "{cutover.open_day}") == 1 {
        panic("a bug")
      }),
    ],
    Office.note,
  )

  expect Office.take_calls() == ["log 1", "log 1", "log 2", "log 3", "log 4"]
}

test "a report that fails stops the handlers" {
  expect whole_ballot().run_handlers(() => [publisher("preview")], _ => fail Down {}) fails Down {}
  expect Office.take_calls().size == 1
}

test "a report that fails on a later day stops every handler, and its failure is passed on" {
  Clock.ms = local("10-29T12:00:00").ms()
  expect whole_ballot().run_handlers(
    () => [publisher("log"), publisher("notice").at(6, 0)],
    run => if run.cutover.date == day("2026-10-30") { fail Down {} },
  ) fails Down {}

  expect Office.take_calls().sorted() == [
    "log 10-29 12:00:00 for 29 {day_1}",
    "log 10-30 00:00:00 for 30 {day_2}",
    "notice 10-29 12:00:00 for 29 {day_1}",
  ]
}

test "an unchanged restart carries on with the next cutover" {
  run_through("11-01")
  expect start(whole_ballot(), local("11-01T12:00:00")) == ["preview 11-02 00:00:00 for 2 {day_4}"]
}

test "a refusal lists the contests that are new or changed, and then those that are gone" {
  run_through("11-01")
  reordered = Contest { ..council(), base_order: ["E", "D"] }
  sheriff = Contest { ..measure(), title: "Sheriff" }
  expect refusal(whole_ballot([mayor(), reordered, measure()])) == refused("10-29", ["Council"])
  expect refusal(whole_ballot([mayor(), council(), sheriff]))
    == refused("10-29", ["Sheriff", "Measure 1"])
  expect refusal(whole_ballot([council(), mayor(), measure()])) == refused("10-29", [])
  expect refusal(whole_ballot([sheriff, reordered]))
    == refused("10-29", ["Sheriff", "Council", "Mayor", "Measure 1"])
}

test "whether a line is fixed only matters once the lines differ" {
  run_through("11-01")
  all_rotate = Contest { title: "Mayor", base_order: ["A", "B", "C", "Write-in"] }
  expect refusal(whole_ballot([all_rotate, council(), measure()])) == refused("10-30", ["Mayor"])
}

test "closing a day before one that's been published is refused, until that's cut back" {
  run_through("11-01")
  closed = whole_ballot(three_contests(), ["2026-10-30", "2026-10-31"])
  expect refusal(closed) == refused("11-01", ["Mayor", "Council"])

  cut_back(day("2026-11-01"))
  expect start(closed, local("11-01T12:00:00"))
    == ["preview 11-01 12:00:00 for 1 {day_2}", "preview 11-02 00:00:00 for 2 {day_3}"]
}

test "no contest is listed for a day that never ran, or if only the clock is wrong" {
  run_through("11-01")
  expect refusal(whole_ballot(three_contests(), [])) == refused("10-31", [])
  expect refusal(whole_ballot(), local("10-30T12:00:00")) == refused("10-30", [], :ahead_of_clock)
}

test "the titles are from the first cutover that differs, even if the clock gives an earlier day" {
  run_through("11-01")
  closed = whole_ballot(three_contests(), ["2026-10-30", "2026-10-31"])
  expect refusal(closed, local("10-29T12:00:00")) == refused("10-29", ["Mayor", "Council"], :both)
}

test "a new number is refused, though the date and the ballot are the same" {
  run_through("11-01", whole_ballot([measure()]))
  expect refusal(whole_ballot([measure()], ["2026-10-29"])) == refused("10-30", [])
}

test "a refusal's text lists the titles" {
  opening =
    "preview has to run again from 2026-10-29, because its saved progress differs from the schedule"
  expect "{refused("10-29", [])}" == opening
  expect "{refused("10-29", ["Judge, Place 2", "Mayor"])}"
    == "{opening}. These contests differ: Judge, Place 2; Mayor"
}

test "a repeated name is refused before any progress is" {
  run_through("11-01")
  expect start(whole_ballot([mayor()]), local("11-01T12:00:00"), 1h, [
    "preview", "log", "log",
  ]) fails RepeatedHandler { name: "log" }
}

// The version before whole ballots saved this.
const one_contest_progress =
  `ac05e253 {"ballots":{"2026-10-29":{"open_day":1,"order":["A","B","C"]},`
    + `"2026-10-30":{"open_day":2,"order":["B","C","A"]}}}`

fn just_mayor() -> BallotRotation { whole_ballot([Contest { ..mayor(), fixed_lines: [] }]) }

fn start_one_contest(now: Moment) -> List<Text> {
  Clock.ms += (now - Clock.now()).ms()
  abc("America/Chicago", "2026-10-29", "2026-11-02", ["2026-10-31"]).run_handlers(
    () => [Handler.new("preview", cutover => { _ = Office.call("preview", "{cutover.date}") })],
    _ => {},
    Office.saved(),
  )

  Office.take_calls()
}

test "one contest's old progress is still accepted for it, but not for a whole ballot" {
  Office.save("preview", one_contest_progress)
  noon = local("10-30T12:00:00")
  expect refusal(just_mayor(), noon) == refused("10-29", [])
  expect start_one_contest(noon) == ["preview 2026-11-01", "preview 2026-11-02"]
}

test "a whole ballot's progress isn't accepted for one contest" {
  run_through("10-30", just_mayor())
  expect start_one_contest(local("10-30T12:00:00")) fails RefusedProgress {
    handler: "preview",
    run_again_from: day("2026-10-29"),
    reason: :schedule_differs,
  }
}

// The rule for a refusal's titles, worked out one title at a time.
fn expected_titles(now: Ballot, published: Ballot) -> List<Text> {
  var titles = List<Text>()
  for contest in now.contests {
    before = published.contests.first_where(each => each.title == contest.title)
    if before?.lines != contest.lines { titles.push(contest.title) }
  }

  for contest in published.contests {
    if now.contests.all(each => each.title != contest.title) { titles.push(contest.title) }
  }

  titles
}

// The rules for refusing, worked out from a plain list of the cutovers that have been run.
fn expected_refusal(
  ran: [BallotCutover],
  cutovers: [BallotCutover],
  now: Moment,
) -> RefusedBallotProgress? {
  latest = try ran.max_by(cutover => cutover.date)
  if latest.date < cutovers[0].date { return none }

  is_ahead = latest.at > now
  latest_begun = cutovers.last_where(cutover => cutover.at <= now)?.date else cutovers[0].date
  missed = cutovers.first_where(
    cutover => cutover.date <= latest.date and not ran.has(cutover)
  ) else {
    if not is_ahead { return none }
    return RefusedBallotProgress {
      handler: "preview",
      run_again_from: latest_begun,
      reason: :ahead_of_clock,
      titles: [],
    }
  }

  published = ran.first_where(cutover => cutover.date == missed.date)
  RefusedBallotProgress {
    handler: "preview",
    run_again_from: if is_ahead { min(missed.date, latest_begun) } else { missed.date },
    reason: if is_ahead { :both } else { :schedule_differs },
    titles: if published is some(cutover) {
      expected_titles(missed.ballot, cutover.ballot)
    } else {
      []
    },
  }
}

type Change = reorder_council | rotate_write_in | drop_first | add_sheriff | reverse_contests

fn contests_after(changes: [Change]) -> List<Contest> {
  var contests = three_contests()
  if changes.has(:reorder_council) { contests[1].base_order.reverse() }
  if changes.has(:rotate_write_in) {
    contests[0] = Contest { title: "Mayor", base_order: ["A", "B", "C", "Write-in"] }
  }

  if changes.has(:add_sheriff) {
    contests.push(Contest { title: "Sheriff", base_order: ["A"] })
  }

  if changes.has(:reverse_contests) { contests.reverse() }
  if changes.has(:drop_first) { _ = contests.remove(0) }
  contests
}

// Up to four of the five days are closed, so there's always an open one.
type DayIndex = Int where 0 <= it <= 4
type Closures = List<DayIndex> where it.size <= 4
type Changes = List<Change> where it.size <= 2
type HalfDays = Int where 0 <= it <= 14

const dates: List<Text> = ["2026-10-29", "2026-10-30", "2026-10-31", "2026-11-01", "2026-11-02"]

data Restart { time: HalfDays, closed: Closures, changes: Changes, is_cut_back_if_refused: Bool }

test "any restarts are refused and run just as a plain list says" (restarts: List<Restart>) {
  var ran = List<BallotCutover>()
  for restart in restarts {
    rotation =
      whole_ballot(contests_after(restart.changes), restart.closed.map(index => dates[index][..]))
    now = local("10-28T00:00:00") + 12h * restart.time
    var owed = rotation.cutovers.filter(cutover => ran.all(done => done.date < cutover.date))
    if expected_refusal(ran, rotation.cutovers, now) is some(expected) {
      expect refusal(rotation, now) == expected
      if not restart.is_cut_back_if_refused { continue }

      cut_back(expected.run_again_from)
      ran.retain(cutover => cutover.date < expected.run_again_from)
      owed = rotation.cutovers.filter(cutover => cutover.date >= expected.run_again_from)
    }

    due = owed.filter(cutover => cutover.at <= now)
    expect start(rotation, now, 1m) == due.map(cutover => "preview {describe(cutover, now)}")
    ran.extend(due)

    // The same schedule is accepted again, and nothing is repeated.
    expect start(rotation, now + 1m, 1m).is_empty()
  }
}
