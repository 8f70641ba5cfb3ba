// A whole ballot's handlers and runs, and the call that runs them.

part of rotation

import runs

pub type BallotHandler = HandlerFor<BallotCutover>
pub type BallotRun = RunFor<BallotCutover>

// Runs the handlers as `Rotation.run_handlers` describes. Each run gets all of one day's contests.
pub fn BallotRotation.run_handlers<E: Copy>(
  self,
  handlers: scope fn() -> List<BallotHandler>,
  report: scope concurrent fn(BallotRun) fails E,
  saved: Map<Text, Progress> = Map(),
) fails E | RepeatedHandler | RefusedBallotProgress | Stopped uses Clock, Timer, tasks {
  // promises.stet explains these claims, and why both kinds of rotation list them.
  claim if succeeds {
    every handler in handlers() {
      is_finished(handler.name, @cutovers, saved.get(handler.name))
    }
  }

  claim if succeeds { ran_all_with(self, saved) }
  claim if fails { had_to_give_up() }
  claim before HandlerFor.act(_, _, _) { is_start_accepted() }
  claim before HandlerFor<BallotCutover>.act(_, name, given) {
    is_owed(given, name, @cutovers, saved)
  }

  claim before HandlerFor<BallotCutover>.act(_, name, given) {
    is_next(given, name, @cutovers, saved)
  }

  claim before HandlerFor<BallotCutover>.act(_, _, given, time) {
    has_waited_for(given, time, @zone)
  }

  claim before tell(_, _) { is_start_accepted() }
  claim before tell<BallotCutover>(_, run) { is_no_false_success(run) }
  claim never uses HandlerFor.act except [run_in_order]
  claim run_all.calls.size <= 1

  // A refusal reaches the caller with the titles to look at.
  claim every Schedule.first_refusal(_, _, _, _) returned found {
    if found is some(refusal) {
      fails RefusedBallotProgress(given)
        and given.handler == refusal.handler
        and given.run_again_from == refusal.run_again_from
        and given.reason == refusal.reason
        and given.titles == @differing_titles(saved.get(refusal.handler))
    }
  }

  runs.keeping(() => run_all(self, handlers(), saved, report))
}
