// Runs several handlers at once, while their calls fail and the program crashes.

import clock { FakeClock }
import rotation { BallotHandler, Handler, Progress, Rotation, Stopped }
import sim
import tasks
import ../samples { abc, moment, progress_of, whole_ballot }
import ./office { AnyCutover, AnyRun, Down, Office, Records, log_call, record }

// The office outlives each crash. An action's work is to log its call there.
with Office = Records {}

const names: List<Text> = ["previews", "sites", "log"]

// Its third open day is November 8, 2027. The tests start just before that midnight.
fn friday_to_monday() -> Rotation {
  abc("America/Chicago", "2027-11-05", "2027-11-08", ["2027-11-06"])
}

fn work_unreliably(name: Str, cutover: any AnyCutover) {
  if sim.should_fail("before the work") { fail Down {} }
  sim.sleep(1s)
  _ = log_call(name, cutover)
  if sim.should_fail("after the work") { fail Down {} }
}

fn unreliable(name: Str) -> Handler { Handler.new(name, cutover => work_unreliably(name, cutover)) }

fn save(run: any AnyRun) {
  sim.sleep(10ms)
  record(run)
}

fn days_worked(name: Str) -> List<Int> { Office.calls(name).map(call => call.cutover.open_day) }

// A day's work can be repeated, but only before the next day's.
fn expect_all_done_in_order(open_days: [Int], progress: Progress) {
  for name in names {
    var days = days_worked(name)
    days.dedup()
    expect days == open_days
    expect Office.saved().get(name) == progress
  }
}

test "every handler does every day's work in order, despite failures and crashes"
    with Clock = FakeClock { ms: moment("2027-11-07T23:58:00-06:00").ms() } {
  rotation = friday_to_monday()
  simulate(() => sim.with_crashes(() => {
    expect rotation.run_handlers(() => names.map(unreliable), save, Office.saved()) succeeds
  }))

  expect_all_done_in_order([1, 2, 3], progress_of(rotation.cutovers))
}

// It goes on after a wait that was cut short, and returns as if it had done the work.
fn careless(name: Str) -> Handler {
  Handler.new(name, cutover => if tasks.sleep(1s) is :woke { _ = log_call(name, cutover) })
}

test "wherever the handlers are stopped, a second start does the rest of the work"
    with Clock = FakeClock { ms: moment("2027-11-07T23:59:57-06:00").ms() } {
  rotation = friday_to_monday()
  limit = 250ms * each(0..16)
  simulate(only: [], () => {
    sim.set_max_delay(0s)
    expect tasks.limit_waits(
      limit,
      () => rotation.run_handlers(() => names.map(careless), save),
    ) fails Stopped {}
    expect rotation.run_handlers(() => names.map(careless), save, Office.saved()) succeeds
  })

  expect_all_done_in_order([1, 2, 3], progress_of(rotation.cutovers))
}

// Like a save to a file, it takes time, and fails if that's cut short.
fn save_slowly(run: any AnyRun) {
  :woke = tasks.sleep(700ms) else fail Down {}
  record(run)
}

// Its work can't be interrupted, so it may end after the stop, and be reported then.
fn steady(name: Str) -> Handler {
  Handler.new(name, cutover => {
    _ = as_cleanup(() => tasks.sleep(400ms))
    _ = log_call(name, cutover)
  })
}

fn mixed_handlers() -> List<Handler> { [careless("previews"), steady("sites"), careless("log")] }

type Stop = deadline | cancel | failed_report

data Refused {}

fn expect_to_stop(rotation: Rotation, stop: Stop, after: Duration) {
  match stop {
    :deadline => {
      expect tasks.limit_waits(
        after,
        () => rotation.run_handlers(mixed_handlers, save_slowly),
      ) fails Stopped {}
    }
    :cancel => {
      expect tasks.cancel_when(
        () => rotation.run_handlers(mixed_handlers, save_slowly),
        () => { _ = tasks.sleep(after) },
      ) fails Stopped {}
    }
    :failed_report => {
      expect rotation.run_handlers(
        () => mixed_handlers() + [Handler.new("refused", _ => { _ = tasks.sleep(after) })],
        run => if run.handler == "refused" { fail Refused {} } else { save_slowly(run) },
      ) fails Refused {}
    }
  }
}

test "however the handlers are stopped, all that they did is saved, and none of it is repeated"
    with Clock = FakeClock { ms: moment("2027-11-07T23:59:56-06:00").ms() } {
  rotation = friday_to_monday()
  expect_to_stop(rotation, each(Stop.all), 130ms * each(0..30))

  expect rotation.run_handlers(mixed_handlers, save_slowly, Office.saved()) succeeds
  for name in names { expect days_worked(name) == [1, 2, 3] }
}

// Five seconds before the last of the whole ballot's four cutovers.
const last_evening = moment("2026-11-01T23:59:55-06:00")

fn unreliable_for_ballot(name: Str) -> BallotHandler {
  BallotHandler.new(name, cutover => work_unreliably(name, cutover))
}

test "a whole ballot's handlers do every day's work in order, despite failures and crashes"
    with Clock = FakeClock { ms: last_evening.ms() } {
  rotation = whole_ballot()
  simulate(() => sim.with_crashes(() => {
    expect rotation.run_handlers(
      () => names.map(unreliable_for_ballot),
      save,
      Office.saved(),
    ) succeeds
  }))

  expect_all_done_in_order([1, 2, 3, 4], progress_of(rotation.cutovers))
}

fn careless_for_ballot(name: Str) -> BallotHandler {
  BallotHandler.new(name, cutover => if tasks.sleep(1s) is :woke { _ = log_call(name, cutover) })
}

test "wherever a whole ballot's handlers are stopped, no work is lost or repeated"
    with Clock = FakeClock { ms: last_evening.ms() } {
  rotation = whole_ballot()
  expect tasks.limit_waits(
    130ms * each(0..45),
    () => rotation.run_handlers(() => names.map(careless_for_ballot), save_slowly),
  ) fails Stopped {}

  expect rotation.run_handlers(
    () => names.map(careless_for_ballot),
    save_slowly,
    Office.saved(),
  ) succeeds
  for name in names { expect days_worked(name) == [1, 2, 3, 4] }
}

// Its work shows whether it was started before `due`.
fn unreliable_from(name: Str, due: Moment) -> BallotHandler {
  BallotHandler.new(name, cutover => {
    if cutover.open_day == 4 and Clock.now() < due { _ = log_call("early", cutover) }
    work_unreliably(name, cutover)
  })
}

test "handlers with different times do every day's work, and no crash or retry makes one early"
    with Clock = FakeClock { ms: last_evening.ms() } {
  rotation = whole_ballot()
  midnight = rotation.cutovers[3].at

  // The clock could be set back just after the package reads it, and before the action does.
  simulate(except: [:clock_jump], () => sim.with_crashes(() => {
    expect rotation.run_handlers(
      () => [
        unreliable_from("previews", midnight),
        unreliable_from("sites", midnight + 1m).at(0, 1),
        unreliable_from("log", midnight + 2m).at(0, 2),
      ],
      save,
      Office.saved(),
    ) succeeds
  }))

  expect days_worked("early").is_empty()
  expect_all_done_in_order([1, 2, 3, 4], progress_of(rotation.cutovers))
}
