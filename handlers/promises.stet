// What both kinds of `run_handlers` promise, with each promise defined once. Each of the two still
// has to list them, because a `claim before` can't be put in a spec function, and a claim on
// `run_all` alone wouldn't cover the calls that offices make.
//
// Both lists end with `never uses` and a count of `run_all`'s calls. Those say that each step down
// is the only way to an action, so that no run escapes the claims in run_all.stet and retry.stet.

part of rotation

// No handler is left out. The claim that each of `handlers()` is finished only applies if their
// actions use no ports, so this one is needed too. It leads to run_all's claim, which is about any
// handlers.
spec fn ran_all_with<S: Schedule>(schedule: S, saved: Map<Text, Progress>) -> Bool {
  any run_all<S>(rotation, _, given) returned _ {
    rotation.cutovers() == schedule.cutovers() and identical(given, saved)
  }
}

// It never gives up by itself, but only for a repeated name, a refusal, a failed report or a stop.
spec fn had_to_give_up() -> Bool {
  first_repeat returned some(_)
    or Schedule.first_refusal returned some(_)
    or tell failed _
    or was_interrupted()
}

// Nothing is run or reported unless all of the progress has been accepted.
spec fn is_start_accepted() -> Bool { Schedule.first_refusal returned none }

// An action only gets a cutover that's in the schedule, and isn't in its handler's saved progress.
spec fn is_owed<C: DayStart>(
  cutover: C,
  name: Str,
  cutovers: [C],
  saved: Map<Text, Progress>,
) -> Bool {
  cutovers.has(cutover) and not is_done(cutover, saved.get(name))
}

// It doesn't get one until it has succeeded for each earlier one, now or before a restart.
spec fn is_next<C: DayStart>(
  cutover: C,
  name: Str,
  cutovers: [C],
  saved: Map<Text, Progress>,
) -> Bool {
  every earlier in cutovers {
    earlier.date() >= cutover.date()
      or is_done(earlier, saved.get(name))
      or has_succeeded(name, earlier)
  }
}

// It never gets one early.
spec fn has_waited_for<C: DayStart>(cutover: C, time: TimeOfDay?, zone: Zone) -> Bool {
  any clock.sleep_until(until, _) returned :woke { is_when_due(until, cutover, time, zone) }
}

// A restart skips what was reported as done, so a false report of a success would lose a run.
spec fn is_no_false_success<C: DayStart>(run: RunFor<C>) -> Bool {
  run.outcome is not :succeeded or has_succeeded(run.handler, run.cutover)
}
