// Restarts the handlers from their saved progress, with another schedule or another clock.

import clock { FakeClock }
import rotation { Calendar, Cutover, Handler, Progress, Rotation, Run, Stopped }
import tasks
import time { Date }
import ../samples { moment, zone_named }

// What outlives a restart: the progress that was saved, and a record of the calls and the reports.
shared port Office = Records { call, note, saved, take_calls, take_reports }

type Records { calls: List<Text> = [], reports: Int = 0, progress: Map<Text, Progress> = Map() }

fn Records.call(edit self, call: Str) { @calls.push(call) }

fn Records.note(edit self, run: Run) {
  @reports += 1
  if run.outcome is :succeeded { @progress[run.handler] = run.progress }
}

fn Records.saved(self) -> Map<Text, Progress> { @progress }

fn Records.take_calls(edit self) -> List<Text> { replace(edit @calls, []) }

fn Records.take_reports(edit self) -> Int { replace(edit @reports, 0) }

with Office = Records {}, Clock = FakeClock.new()

fn october(day: Int) -> Date { Date { year: 2026, month: 10, day } }

// A local time in October 2026, such as "21T06:00:00".
fn local(time: Str) -> Moment { moment("2026-10-{time}-05:00") }

fn election(closed: [Int] = [], base_order: List<Text> = ["A", "B", "C"]) -> Rotation {
  calendar = Calendar { first: october(19), last: october(23), closed: closed.map(october) }
  Rotation.new(base_order, calendar, zone_named("America/Chicago"))
}

fn ballot(cutover: Cutover) -> Text {
  "{cutover.date.day} #{cutover.open_day} {cutover.order.join("")}"
}

fn publisher(name: Str) -> Handler {
  Handler.new(name, cutover => {
    now = zone_named("America/Chicago").format("%d %H:%M", Clock.now())
    Office.call("{now} {name} {ballot(cutover)}")
  })
}

// Runs the handlers from `now` for up to `time`, and returns their calls.
fn start(
  rotation: Rotation,
  now: Moment,
  time: Duration = forever,
  names: [Str] = ["preview"],
) -> List<Text> {
  Clock.ms += (now - Clock.now()).ms()
  tasks.limit_waits(
    time,
    () => rotation.run_handlers(() => names.map(publisher), Office.note, Office.saved()),
  ) catch Stopped {} {}

  _ = Office.take_reports()
  Office.take_calls()
}

fn run_through(day: Int, rotation: Rotation = election(), names: [Str] = ["preview"]) {
  _ = start(rotation, local("{day}T00:00:00"), 1h, names)
}

test "closing a day before one that's been published is refused" {
  run_through(21)
  expect start(election([20]), local("21T06:00:00")) fails _
  expect Office.take_calls().is_empty() and Office.take_reports() == 0
}

// Up to four of the five days are closed, so there's always an open one.
type Day = Int where 19 <= it <= 23
type Closures = List<Day> where it.size <= 4
type HalfDays = Int where 0 <= it <= 14

data Schedule { closed: Closures, is_reordered: Bool }

fn Schedule.rotation(self) -> Rotation {
  election(@closed, if @is_reordered { ["A", "C", "B"] } else { ["A", "B", "C"] })
}

// From the start of the 18th to the start of the 25th.
fn clock_at(half_days: HalfDays) -> Moment { local("18T00:00:00") + 12h * half_days }

test "however the schedule changes, a start that's accepted leaves no ballot unpublished" (
  starts: List<(HalfDays, Schedule)>,
) {
  var published = List<Text>()
  for (time, schedule) in starts.sorted_by(each => each.0) {
    rotation = schedule.rotation()
    calls = start(rotation, clock_at(time), 1h) catch _ { continue }
    published.append(calls)
    for cutover in rotation.cutovers.filter(cutover => cutover.at <= clock_at(time)) {
      expect published.any(call => call.ends_with(ballot(cutover)))
    }
  }
}
