// One contest's handlers and runs, and the call that runs them.
//
// Handler and Run are copies of HandlerFor<Cutover> and RunFor<Cutover>, because older programs
// write `Run is Audited { … }` to give them methods. That isn't allowed for an alias or a generic
// type.

part of rotation

// Something to do at each cutover, such as regenerating the ballot previews.
pub type Handler {
  pub readonly name: Text,
  pub readonly time: TimeOfDay? = none,
  action: later fn(Cutover) fails Failure,
}

// `action` may use ports, wait, and fail with anything that can be shown. It can run more than once
// for a cutover, so it should be safe to repeat.
pub fn Handler.new<E: Shown>(name: Str, action: concurrent fn(Cutover) fails E) -> Handler {
  from action

  claim result.name == name and result.time is none

  Handler { name, action: stored_action(action) }
}

// Has the handler run at this time on each open day, as `HandlerFor.at` describes.
pub fn Handler.at(take self, hour: Hour, minute: MinuteOrSecond) -> Handler {
  claim result.name == old @name and result.time == TimeOfDay { hour, minute, second: 0, ms: 0 }

  Handler { ..self, time: TimeOfDay { hour, minute, second: 0, ms: 0 } }
}

// One run of a handler that has ended. `attempt` counts from 1 at each cutover. `progress` is all
// that the handler has succeeded for, including this run if it did.
pub data Run { handler: Text, cutover: Cutover, attempt: Int, outcome: Outcome, progress: Progress }

// Runs each handler for every cutover, in date order, and returns once all of them have succeeded
// for the last. A run is due at its cutover, or at the handler's time that day if it has one. Those
// that are already due are run at once.
//
// `report` is called after each run, and that handler waits for it. If it fails, the handlers are
// canceled, and this fails in the same way. After a cancel, `report` has until 5 s after that
// cancel, which a slow action may already have used up. README.md shows how to save even then.
//
// To carry on after a restart, have `report` save the progress of each run that succeeded, and pass
// each handler's latest in `saved`, by its name. Progress that doesn't fit the schedule or the
// clock is refused before any handler runs.
pub fn Rotation.run_handlers<E: Copy>(
  self,
  handlers: scope fn() -> List<Handler>,
  report: scope concurrent fn(Run) fails E,
  saved: Map<Text, Progress> = Map(),
) fails E | RepeatedHandler | RefusedProgress | Stopped uses Clock, Timer, tasks {
  // promises.stet explains these claims, and why both kinds of rotation list them.
  claim if succeeds {
    every handler in handlers() {
      is_finished(handler.name, @cutovers, saved.get(handler.name))
    }
  }

  claim if succeeds { ran_all_with(self, saved) }
  claim if fails { had_to_give_up() }
  claim before HandlerFor.act(_, _, _) { is_start_accepted() }
  claim before HandlerFor<Cutover>.act(_, name, given) { is_owed(given, name, @cutovers, saved) }
  claim before HandlerFor<Cutover>.act(_, name, given) { is_next(given, name, @cutovers, saved) }
  claim before HandlerFor<Cutover>.act(_, _, given, time) { has_waited_for(given, time, @zone) }
  claim before tell(_, _) { is_start_accepted() }
  claim before tell<Cutover>(_, run) { is_no_false_success(run) }
  claim never uses HandlerFor.act except [run_in_order]
  claim run_all.calls.size <= 1

  // A refusal reaches the caller unchanged.
  claim every Schedule.first_refusal(_, _, _, _) returned found {
    if found is some(refusal) { fails RefusedProgress(refusal) }
  }

  runs.keeping(
    () => run_all(self, handlers().map(generic_handler), saved, run => report(plain_run(run)))
  )
}

// These two aren't methods, since one could clash with a method that a program has given the type.

fn generic_handler(handler: Handler) -> HandlerFor<Cutover> {
  claim result.name == handler.name and result.time == handler.time

  HandlerFor { name: handler.name, time: handler.time, action: handler.action }
}

fn plain_run(run: RunFor<Cutover>) -> Run {
  // What's proved of a RunFor holds for the Run that `report` gets, since nothing is changed.
  claim result.handler == run.handler
    and result.cutover == run.cutover
    and result.attempt == run.attempt
    and result.outcome == run.outcome
    and identical(result.progress, run.progress)

  RunFor { handler, cutover, attempt, outcome, progress } = run
  Run { handler, cutover, attempt, outcome, progress }
}
