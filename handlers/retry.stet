// Runs one handler for one cutover, when that's due, until it succeeds.

part of rotation

import backoff
import clock

const first_retry_delay = 1s
const longest_retry_delay = 1m

fn run_until_success<C: DayStart, E>(
  handler: HandlerFor<C>,
  cutover: C,
  zone: Zone,
  edit progress: Progress,
  report: fn(RunFor<C>) fails E,
) fails E | Stopped {
  claim if succeeds { is_settled(handler.name, cutover) }
  claim never uses HandlerFor.act except [run_once]

  // No run is early, or follows one that succeeded.
  claim before run_once<C>(_, given) {
    given == cutover
      and last clock.sleep_until(due_at(cutover, handler.time, zone)) returned :woke
      and not run_once returned :succeeded
  }

  // Each run is reported once, as it was, before the next one starts.
  claim before run_once(_, _) { tell.calls.size == run_once.calls.size }
  claim before tell<C>(_, run) {
    run.handler == handler.name
      and run.cutover == cutover
      and run.attempt == run_once.calls.size
      and run.attempt == tell.calls.size + 1
      and last run_once returned outcome
      and run.outcome == outcome
  }

  // The progress only gains this cutover, and only once it has succeeded.
  claim if succeeds { is_advanced_by(progress, old progress, [cutover]) }
  claim before tell<C>(_, run) {
    if run.outcome is :succeeded {
      is_advanced_by(run.progress, old progress, [cutover])
    } else {
      identical(run.progress, old progress)
    }
  }

  // The last run before a stop is reported too, unless it was cut short.
  claim if fails { run_once failed _ or tell.calls.size == run_once.calls.size }

  // It only gives up if it's stopped, and never carries on past a report that failed.
  claim if fails { tell failed _ or was_interrupted() }
  claim if succeeds { tell never failed }

  // There's one pause before each retry, of a minute at most.
  claim before run_once(_, _) { pause.calls.size == run_once.calls.size }
  claim before pause(delay) { delay <= 1m }

  due = due_at(cutover, handler.time, zone)
  var attempt = 1
  loop {
    // A retry waits for that too, in case the clock has been set back.
    :woke = clock.sleep_until(due) else fail Stopped {}
    outcome = run_once(handler, cutover)
    if outcome is :succeeded { progress.add(cutover) }

    // A stop mustn't keep a finished run from being saved, or the next start would repeat it. In a
    // package, tasks.uncanceled would give no longer, and would keep `report` from taking more.
    run = RunFor { handler: handler.name, cutover: copy cutover, attempt, outcome, progress }
    as_cleanup(() => tell(report, run))
    if outcome is :succeeded { return }

    delay = backoff.delay_after(attempt, first_retry_delay, longest_retry_delay)
    :woke = pause(delay) else fail Stopped {}
    attempt += 1
  }
}

// Returns when a handler with this time, or with none, may start on the cutover.
fn due_at<C: DayStart>(cutover: C, time: TimeOfDay?, zone: Zone) -> Moment {
  claim if 1 <= cutover.date().year <= 9998
      and is_first_instant(cutover.at(), cutover.date(), zone) {
    is_when_due(result, cutover, time, zone)
  }

  given = time else return cutover.at()
  first_reaching(cutover.date(), given, cutover.at(), zone)
}

fn run_once<C: DayStart>(handler: HandlerFor<C>, cutover: C) -> Outcome fails Stopped {
  // The outcome is what happened. A false success would lose a run, and a false failure repeat one.
  claim if succeeds and result is :succeeded { has_succeeded(handler.name, cutover) }
  claim if succeeds and result is :failed(_) { HandlerFor.act failed _ }
  claim if succeeds and result is :panicked { act_isolated failed tasks.StopReport(_) }
  claim HandlerFor.act.calls.size <= 1
  claim before ending_of(_, _) { is_canceled returned false }
  claim if succeeds { ending_of returned :whole(result) }

  // A run that has started is only left without an outcome if it's cut short.
  claim if fails {
    not HandlerFor.act called or ending_of returned :cut_short(_)
  }

  if is_canceled() { fail Stopped {} }

  // A handler whose wait was cut short may return normally with its work half done.
  :whole(outcome) = ending_of(handler, cutover) else fail Stopped {}
  outcome
}

fn outcome_of<C: DayStart>(handler: HandlerFor<C>, cutover: C) -> Outcome {
  act_isolated(handler, cutover) catch e {
    return match e {
      Failure(failure) => :failed(failure.reason)
      tasks.StopReport(_) => :panicked
    }
  }

  :succeeded
}
