// Handlers, their runs, and the ways that running them can end.

part of rotation

// Something to do at each cutover, such as regenerating the ballot previews. One contest's
// handlers and runs are converted to and from the generic types here, by one_contest.stet.
pub type HandlerFor<C> {
  pub readonly name: Text,
  pub readonly time: TimeOfDay? = none,
  action: later fn(C) fails Failure,
}

type Failure { reason: Text }

// `action` may use ports, wait, and fail with anything that can be shown. It can run more than once
// for a cutover, so it should be safe to repeat.
pub fn HandlerFor.new<C, E: Shown>(name: Str, action: concurrent fn(C) fails E) -> HandlerFor<C> {
  from action

  claim result.name == name and result.time is none

  HandlerFor { name, action: stored_action(action) }
}

// Turns the action's failures into text, so that handlers which fail in different ways fit in one
// list.
fn stored_action<C, E: Shown>(action: concurrent fn(C) fails E) -> later fn(C) fails Failure {
  from action

  cutover => action(cutover) catch e { fail Failure { reason: "{e}" } }
}

// Has the handler run at this time on each open day, by the clocks of the rotation's zone, in place
// of midnight. If the clocks skip that time it runs when they jump, and if they show it twice it
// runs at the first.
pub fn HandlerFor.at(take self, hour: Hour, minute: MinuteOrSecond) -> HandlerFor<C> {
  claim result.name == old @name and result.time == TimeOfDay { hour, minute, second: 0, ms: 0 }

  HandlerFor { ..self, time: TimeOfDay { hour, minute, second: 0, ms: 0 } }
}

// One run of a handler that has ended. `attempt` counts from 1 at each cutover. `progress` is all
// that the handler has succeeded for, including this run if it did.
pub data RunFor<C> { handler: Text, cutover: C, attempt: Int, outcome: Outcome, progress: Progress }

pub type Outcome = succeeded | failed(Text) | panicked

pub Outcome is Shown {
  fn text(self) -> Text {
    match self {
      :succeeded => "succeeded"
      :failed(reason) => "failed: {reason}"
      :panicked => "panicked"
    }
  }
}

// The task was canceled, or reached its deadline, while some runs were still owed.
pub data Stopped {}

pub Stopped is Shown {
  fn text(self) -> Text { "stopped before every handler had run for every cutover" }
}

// Two handlers have this name, so after a restart one would be credited with the other's runs.
pub data RepeatedHandler { name: Text }

pub RepeatedHandler is Shown {
  fn text(self) -> Text { "more than one handler is named {@name}" }
}
