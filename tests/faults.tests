// Runs several handlers at once, while their calls fail and the program crashes.

import clock { FakeClock }
import rotation { BallotHandler, Handler, Progress, Rotation, Run, RunFor, Stopped }
import sim
import tasks
import ../samples { abc, moment, progress_of, whole_ballot }

const names: List<Text> = ["previews", "sites", "log"]

// What outlives a crash: the work that each handler did, and the progress that was saved.
shared port World = Records { work, save, saved, work_of }

type Records { done: List<(Text, Int)> = [], progress: Map<Text, Progress> = Map() }

fn Records.work(edit self, handler: Str, open_day: Int) { @done.push((handler, open_day)) }

fn Records.save(edit self, handler: Str, progress: Progress) { @progress[handler] = progress }

fn Records.saved(self) -> Map<Text, Progress> { @progress }

fn Records.work_of(self, handler: Str) -> List<Int> {
  @done.filter(entry => entry.0 == handler).map(entry => entry.1)
}

data Down {}

fn work_unreliably(name: Str, open_day: Int) {
  if sim.should_fail("before the work") { fail Down {} }
  sim.sleep(1s)
  World.work(name, open_day)
  if sim.should_fail("after the work") { fail Down {} }
}

fn unreliable(name: Str) -> Handler {
  Handler.new(name, cutover => work_unreliably(name, cutover.open_day))
}

// Either kind of run.
trait Reported {
  is_success(self) -> Bool
  save_progress(self)
}

Run is Reported {
  fn is_success(self) -> Bool { @outcome is :succeeded }
  fn save_progress(self) { World.save(@handler, @progress) }
}

RunFor<C> is Reported {
  fn is_success(self) -> Bool { @outcome is :succeeded }
  fn save_progress(self) { World.save(@handler, @progress) }
}

fn save(run: any Reported) {
  sim.sleep(10ms)
  if run.is_success() { run.save_progress() }
}

test "every handler does every day's work in order, despite failures and crashes"
    with World = Records {}, Clock = FakeClock { ms: moment("2027-11-07T23:58:00-06:00").ms() } {
  rotation = abc("America/Chicago", "2027-11-05", "2027-11-08", ["2027-11-06"])
  simulate(() => sim.with_crashes(() => {
    expect rotation.run_handlers(() => names.map(unreliable), save, World.saved()) succeeds
  }))

  for name in names {
    // A day's work can be repeated, but only before the next day's.
    var days = World.work_of(name)
    days.dedup()
    expect days == [1, 2, 3]
    expect World.saved().get(name) == progress_of(rotation.cutovers)
  }
}

// It goes on after a wait that was cut short, and returns as if it had done the work.
fn careless(name: Str) -> Handler {
  Handler.new(name, cutover => if tasks.sleep(1s) is :woke { World.work(name, cutover.open_day) })
}

test "wherever the handlers are stopped, a second start does the rest of the work"
    with World = Records {}, Clock = FakeClock { ms: moment("2027-11-07T23:59:57-06:00").ms() } {
  rotation = abc("America/Chicago", "2027-11-05", "2027-11-08", ["2027-11-06"])
  limit = 250ms * each(0..16)
  simulate(only: [], () => {
    sim.set_max_delay(0s)
    expect tasks.limit_waits(
      limit,
      () => rotation.run_handlers(() => names.map(careless), save),
    ) fails Stopped {}
    expect rotation.run_handlers(() => names.map(careless), save, World.saved()) succeeds
  })

  for name in names {
    var days = World.work_of(name)
    days.dedup()
    expect days == [1, 2, 3]
  }
}

// Like a save to a file, it takes time, and fails if that's cut short.
fn save_slowly(run: any Reported) {
  :woke = tasks.sleep(700ms) else fail Down {}
  run.save_progress()
}

// Its work can't be interrupted, so it may end after the stop, and be reported then.
fn steady(name: Str) -> Handler {
  Handler.new(name, cutover => {
    _ = as_cleanup(() => tasks.sleep(400ms))
    World.work(name, cutover.open_day)
  })
}

fn mixed_handlers() -> List<Handler> { [careless("previews"), steady("sites"), careless("log")] }

type Stop = deadline | cancel | failed_report

data Refused {}

fn expect_to_stop(rotation: Rotation, stop: Stop, after: Duration) {
  match stop {
    :deadline => {
      expect tasks.limit_waits(
        after,
        () => rotation.run_handlers(mixed_handlers, save_slowly),
      ) fails Stopped {}
    }
    :cancel => {
      expect tasks.cancel_when(
        () => rotation.run_handlers(mixed_handlers, save_slowly),
        () => { _ = tasks.sleep(after) },
      ) fails Stopped {}
    }
    :failed_report => {
      expect rotation.run_handlers(
        () => mixed_handlers() + [Handler.new("refused", _ => { _ = tasks.sleep(after) })],
        run => if run.handler == "refused" { fail Refused {} } else { save_slowly(run) },
      ) fails Refused {}
    }
  }
}

test "however the handlers are stopped, all that they did is saved, and none of it is repeated"
    with World = Records {}, Clock = FakeClock { ms: moment("2027-11-07T23:59:56-06:00").ms() } {
  rotation = abc("America/Chicago", "2027-11-05", "2027-11-08", ["2027-11-06"])
  expect_to_stop(rotation, each(Stop.all), 130ms * each(0..30))

  expect rotation.run_handlers(mixed_handlers, save_slowly, World.saved()) succeeds
  for name in names { expect World.work_of(name) == [1, 2, 3] }
}

// Five seconds before the last of the whole ballot's four cutovers.
const last_evening = moment("2026-11-01T23:59:55-06:00")

fn unreliable_for_ballot(name: Str) -> BallotHandler {
  BallotHandler.new(name, cutover => work_unreliably(name, cutover.open_day))
}

test "a whole ballot's handlers do every day's work in order, despite failures and crashes"
    with World = Records {}, Clock = FakeClock { ms: last_evening.ms() } {
  rotation = whole_ballot()
  simulate(() => sim.with_crashes(() => {
    expect rotation.run_handlers(
      () => names.map(unreliable_for_ballot),
      save,
      World.saved(),
    ) succeeds
  }))

  for name in names {
    var days = World.work_of(name)
    days.dedup()
    expect days == [1, 2, 3, 4]
    expect World.saved().get(name) == progress_of(rotation.cutovers)
  }
}

fn careless_for_ballot(name: Str) -> BallotHandler {
  BallotHandler.new(name, cutover => if tasks.sleep(1s) is :woke {
    World.work(name, cutover.open_day)
  })
}

test "wherever a whole ballot's handlers are stopped, no work is lost or repeated"
    with World = Records {}, Clock = FakeClock { ms: last_evening.ms() } {
  rotation = whole_ballot()
  expect tasks.limit_waits(
    130ms * each(0..45),
    () => rotation.run_handlers(() => names.map(careless_for_ballot), save_slowly),
  ) fails Stopped {}

  expect rotation.run_handlers(
    () => names.map(careless_for_ballot),
    save_slowly,
    World.saved(),
  ) succeeds
  for name in names { expect World.work_of(name) == [1, 2, 3, 4] }
}

// Its work shows whether it was started before `due`.
fn unreliable_from(name: Str, due: Moment) -> BallotHandler {
  BallotHandler.new(name, cutover => {
    if cutover.open_day == 4 and Clock.now() < due { World.work("early", cutover.open_day) }
    work_unreliably(name, cutover.open_day)
  })
}

test "handlers with different times do every day's work, and no crash or retry makes one early"
    with World = Records {}, Clock = FakeClock { ms: last_evening.ms() } {
  rotation = whole_ballot()
  midnight = rotation.cutovers[3].at

  // The clock could be set back just after the package reads it, and before the action does.
  simulate(except: [:clock_jump], () => sim.with_crashes(() => {
    expect rotation.run_handlers(
      () => [
        unreliable_from("previews", midnight),
        unreliable_from("sites", midnight + 1m).at(0, 1),
        unreliable_from("log", midnight + 2m).at(0, 2),
      ],
      save,
      World.saved(),
    ) succeeds
  }))

  expect World.work_of("early").is_empty()
  for name in names {
    var days = World.work_of(name)
    days.dedup()
    expect days == [1, 2, 3, 4]
    expect World.saved().get(name) == progress_of(rotation.cutovers)
  }
}
