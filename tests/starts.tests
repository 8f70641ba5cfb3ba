// Starts the office's handlers from their saved progress, for either kind of rotation. A test needs
// an Office and a FakeClock.

import clock { FakeClock }
import rotation {
  BallotRotation, RefusedBallotProgress, RefusedProgress, RepeatedHandler, Rotation, Stopped,
}
import tasks
import ../samples { ballot_text, local, zone_named }
import ./office { AnyCutover, Office, ballot_handler, handler, record }

// This says which fake `reset_to` sets. Each test still brings its own.
with Clock = FakeClock.new()

pub trait AnyRotation {
  type Refusal: Copy + Equal + Owned

  // Runs a handler for each name, or returns the refusal.
  run_named(self, names: [Str]) -> Self.Refusal? fails RepeatedHandler | Stopped
}

pub Rotation is AnyRotation {
  fn run_named(self, names: [Str]) -> RefusedProgress? {
    @run_handlers(
      () => names.map(name => handler(name)),
      record,
      Office.saved(),
    ) catch RefusedProgress(refused) {
      return refused
    }

    none
  }
}

pub BallotRotation is AnyRotation {
  fn run_named(self, names: [Str]) -> RefusedBallotProgress? {
    @run_handlers(
      () => names.map(name => ballot_handler(name)),
      record,
      Office.saved(),
    ) catch RefusedBallotProgress(refused) {
      return refused
    }

    none
  }
}

// Gives a call with its time in Chicago, as in "10-30 00:00:00 for 30 #2 Mayor: B C A".
pub fn describe(given: any AnyCutover, at: Moment) -> Text {
  cutover = given.as_ballot()
  time = zone_named("America/Chicago").format("%m-%d %H:%M:%S", at)
  "{time} for {cutover.date.day} #{cutover.open_day} {ballot_text(cutover.ballot)}"
}

pub fn described_calls(name: Str) -> List<Text> {
  Office.calls(name).map(call => describe(call.cutover, call.at))
}

// Runs the handlers from `now` for up to `time`, and returns their calls, a handler at a time.
pub fn start(
  rotation: any AnyRotation,
  now: Moment,
  time: Duration = forever,
  names: [Str] = ["preview"],
) -> List<Text> {
  try_start(rotation, now, time, names) else panic("the start was refused")
}

// The same, but returns none if the start is refused.
pub fn try_start(
  rotation: any AnyRotation,
  now: Moment,
  time: Duration = forever,
  names: [Str] = ["preview"],
) -> List<Text>? {
  reset_to(now)
  refused = tasks.limit_waits(time, () => rotation.run_named(names)) catch Stopped {} { none }
  if refused is none { names.flat_map(described_calls) } else { none }
}

fn reset_to(now: Moment) {
  Office.clear_log()
  Clock.ms += (now - Clock.now()).ms()
}

// Has the handlers succeed for each open day up to this one in 2026, such as "11-01".
pub fn run_through(date: Str, rotation: any AnyRotation, names: [Str] = ["preview"]) {
  _ = start(rotation, local("{date}T00:00:00"), 1h, names)
}

// Returns the refusal, which has to come before any wait, call or report. By default a handler
// with no progress comes first, and it mustn't run either.
pub fn refusal<R: AnyRotation>(
  rotation: R,
  now: Moment,
  names: [Str] = ["new", "preview"],
) -> R.Refusal {
  reset_to(now)
  refused = rotation.run_named(names) else panic("the start was accepted")
  expect Office.has_no_log() and Clock.now() == now
  refused
}
