// Runs an office's handlers at each cutover.

part of rotation

import backoff
import clock
import runs
import tasks

// Something to do at each cutover, such as regenerating the ballot previews.
pub type Handler { pub readonly name: Text, action: later fn(Cutover) fails Failure }

type Failure { reason: Text }

// `action` may use ports, wait, and fail with anything that can be shown. It can run more than once
// for a cutover, so it should be safe to repeat.
pub fn Handler.new<E: Shown>(name: Str, action: concurrent fn(Cutover) fails E) -> Handler {
  from action

  Handler { name, action: cutover => action(cutover) catch e { fail Failure { reason: "{e}" } } }
}

// One run of a handler that has ended. `attempt` counts from 1 at each cutover.
pub data Run { handler: Text, cutover: Cutover, attempt: Int, outcome: Outcome }

pub type Outcome = succeeded | failed(Text) | panicked

// The task was canceled, or reached its deadline, while some runs were still owed.
pub data Stopped {}

pub Stopped is Shown {
  fn text(self) -> Text { "stopped before every handler had run for every cutover" }
}

// Two handlers have this name, so after a restart one would be credited with the other's runs.
pub data RepeatedHandler { name: Text }

pub RepeatedHandler is Shown {
  fn text(self) -> Text { "more than one handler is named {@name}" }
}

// Runs each handler for every cutover, in date order, and returns once all of them have succeeded
// for the last. Cutovers that have already passed are run at once.
//
// `report` is called after each run, and that handler waits for it. If it fails, the handlers are
// canceled, and this fails in the same way.
//
// To carry on after a restart, have `report` save the date of each run that succeeded, and pass
// each handler's latest in `done_through`, by its name.
pub fn Rotation.run_handlers<E: Copy>(
  self,
  handlers: scope fn() -> List<Handler>,
  report: scope concurrent fn(Run) fails E,
  done_through: Map<Text, Date> = Map(),
) fails E | RepeatedHandler | Stopped uses Clock, Timer, tasks {
  runs.keeping(() => run_all(self, handlers(), done_through, report))
}

// Each handler has a task of its own, so one that's failing or slow doesn't hold up the others.
fn run_all<E: Copy>(
  rotation: Rotation,
  handlers: [Handler],
  done_through: Map<Text, Date>,
  report: concurrent fn(Run) fails E,
) fails E | RepeatedHandler | Stopped {
  if first_repeat(handlers.map(handler => handler.name)) is some(name) {
    fail RepeatedHandler { name }
  }

  tasks.each_index(handlers.size, index => {
    run_in_order(rotation, handlers, index, done_through.get(handlers[index].name), report)
  })
}

fn run_in_order<E>(
  rotation: Rotation,
  handlers: [Handler],
  index: Int,
  done_through: Date?,
  report: fn(Run) fails E,
) fails E | Stopped {
  for cutover in rotation.cutovers {
    // Progress goes by date and not by count, so it stays right when a closure is added.
    if done_through is some(date) and cutover.date <= date { continue }

    var attempt = 1
    loop {
      :woke = clock.sleep_until(cutover.at) else fail Stopped {}
      outcome = run_once(handlers, index, cutover)
      report(Run { handler: handlers[index].name, cutover, attempt, outcome })
      if outcome is :succeeded { break }
      :woke = tasks.sleep(backoff.delay_after(attempt, first_retry_delay, longest_retry_delay))
        else fail Stopped {}
      attempt += 1
    }
  }
}

const first_retry_delay = 1s
const longest_retry_delay = 1m

// This takes an index because a claim can't read an argument that holds a function.
fn run_once(handlers: [Handler], index: Int, cutover: Cutover) -> Outcome fails Stopped {
  if tasks.is_canceled() { fail Stopped {} }

  // A handler whose wait was cut short may return normally with its work half done.
  ending = tasks.within(forever, () => outcome_of(handlers[index], cutover))
  :whole(outcome) = ending else fail Stopped {}
  outcome
}

fn outcome_of(handler: Handler, cutover: Cutover) -> Outcome {
  tasks.isolated(() => handler.action(cutover)) catch e {
    return match e {
      Failure(failure) => :failed(failure.reason)
      tasks.StopReport(_) => :panicked
    }
  }

  :succeeded
}
