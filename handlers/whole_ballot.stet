// A whole ballot's handlers and runs, and the call that runs them.

part of rotation

import runs

pub type BallotHandler = HandlerFor<BallotCutover>
pub type BallotRun = RunFor<BallotCutover>

// Runs the handlers as `Rotation.run_handlers` describes. Each run gets all of one day's contests.
pub fn BallotRotation.run_handlers<E: Copy>(
  self,
  handlers: scope fn() -> List<BallotHandler>,
  report: scope concurrent fn(BallotRun) fails E,
  saved: Map<Text, Progress> = Map(),
) fails E | RepeatedHandler | RefusedBallotProgress | Stopped uses Clock, Timer, tasks {
  claim if succeeds {
    every handler in handlers() {
      is_finished(handler.name, @cutovers, saved.get(handler.name))
    }
  }

  claim if succeeds {
    any run_all<BallotRotation>(rotation, _, given) returned _ {
      rotation.cutovers == @cutovers and identical(given, saved)
    }
  }

  claim before HandlerFor<BallotCutover>.act(_, name, cutover) {
    @cutovers.has(cutover) and not is_done(cutover, saved.get(name))
  }

  claim before HandlerFor<BallotCutover>.act(_, name, cutover) {
    every earlier in @cutovers {
      earlier.date >= cutover.date
        or is_done(earlier, saved.get(name))
        or has_succeeded(name, earlier)
    }
  }

  claim before HandlerFor<BallotCutover>.act(_, _, cutover, time) {
    any clock.sleep_until(until, _) returned :woke { is_when_due(until, cutover, time, @zone) }
  }

  claim before tell<BallotCutover>(_, run) {
    run.outcome is not :succeeded or has_succeeded(run.handler, run.cutover)
  }

  claim before HandlerFor.act(_, _, _) { Schedule.first_refusal returned none }
  claim before tell(_, _) { Schedule.first_refusal returned none }

  claim every Schedule.first_refusal(_, _, _, _) returned found {
    if found is some(refusal) {
      fails RefusedBallotProgress(given)
        and given.handler == refusal.handler
        and given.run_again_from == refusal.run_again_from
        and given.reason == refusal.reason
        and given.titles == @differing_titles(saved.get(refusal.handler))
    }
  }

  claim never uses HandlerFor.act except [run_in_order]
  claim run_all.calls.size <= 1

  claim if fails {
    first_repeat returned some(_)
      or Schedule.first_refusal returned some(_)
      or tell failed _
      or was_interrupted()
  }

  runs.keeping(() => run_all(self, handlers(), saved, report))
}
