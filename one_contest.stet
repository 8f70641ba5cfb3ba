// One contest's handlers and runs. They're types of their own, and not a HandlerFor<Cutover> and a
// RunFor<Cutover>, so that programs can write `Run is Audited { … }` to give them methods. That
// isn't allowed for an alias or a generic type.

part of rotation

// Something to do at each cutover, such as regenerating the ballot previews.
pub type Handler {
  pub readonly name: Text,
  pub readonly time: TimeOfDay? = none,
  action: later fn(Cutover) fails Failure,
}

// `action` may use ports, wait, and fail with anything that can be shown. It can run more than once
// for a cutover, so it should be safe to repeat.
pub fn Handler.new<E: Shown>(name: Str, action: concurrent fn(Cutover) fails E) -> Handler {
  from action

  claim result.name == name and result.time is none

  Handler { name, action: HandlerFor<Cutover>.new(name, action).action }
}

// Has the handler run at this time on each open day, as `HandlerFor.at` describes.
pub fn Handler.at(take self, hour: Hour, minute: MinuteOrSecond) -> Handler {
  claim result.name == old @name and result.time == TimeOfDay { hour, minute, second: 0, ms: 0 }

  Handler { ..self, time: TimeOfDay { hour, minute, second: 0, ms: 0 } }
}

// One run of a handler that has ended. `attempt` counts from 1 at each cutover. `progress` is all
// that the handler has succeeded for, including this run if it did.
pub data Run { handler: Text, cutover: Cutover, attempt: Int, outcome: Outcome, progress: Progress }

// These two aren't methods, since one could clash with a method that a program has given the type.

fn generic_handler(handler: Handler) -> HandlerFor<Cutover> {
  claim result.name == handler.name and result.time == handler.time

  HandlerFor { name: handler.name, time: handler.time, action: handler.action }
}

fn plain_run(run: RunFor<Cutover>) -> Run {
  RunFor { handler, cutover, attempt, outcome, progress } = run
  Run { handler, cutover, attempt, outcome, progress }
}
