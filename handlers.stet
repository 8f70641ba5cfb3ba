// Runs an office's handlers at each cutover.

part of rotation

import backoff
import clock
import runs
import tasks

const first_retry_delay = 1s
const longest_retry_delay = 1m

// Something to do at each cutover, such as regenerating the ballot previews. One contest's
// handlers and runs are converted to and from the generic types here, by one_contest.stet.
pub type HandlerFor<C> {
  pub readonly name: Text,
  pub readonly time: TimeOfDay? = none,
  action: later fn(C) fails Failure,
}

pub type BallotHandler = HandlerFor<BallotCutover>

type Failure { reason: Text }

// `action` may use ports, wait, and fail with anything that can be shown. It can run more than once
// for a cutover, so it should be safe to repeat.
pub fn HandlerFor.new<C, E: Shown>(name: Str, action: concurrent fn(C) fails E) -> HandlerFor<C> {
  from action

  claim result.name == name and result.time is none

  HandlerFor { name, action: cutover => action(cutover) catch e { fail Failure { reason: "{e}" } } }
}

// Has the handler run at this time on each open day, by the clocks of the rotation's zone, in place
// of midnight. If the clocks skip that time it runs when they jump, and if they show it twice it
// runs at the first.
pub fn HandlerFor.at(take self, hour: Hour, minute: MinuteOrSecond) -> HandlerFor<C> {
  claim result.name == old @name and result.time == TimeOfDay { hour, minute, second: 0, ms: 0 }

  HandlerFor { ..self, time: TimeOfDay { hour, minute, second: 0, ms: 0 } }
}

// One run of a handler that has ended. `attempt` counts from 1 at each cutover. `progress` is all
// that the handler has succeeded for, including this run if it did.
pub data RunFor<C> { handler: Text, cutover: C, attempt: Int, outcome: Outcome, progress: Progress }

pub type BallotRun = RunFor<BallotCutover>

pub type Outcome = succeeded | failed(Text) | panicked

pub Outcome is Shown {
  fn text(self) -> Text {
    match self {
      :succeeded => "succeeded"
      :failed(reason) => "failed: {reason}"
      :panicked => "panicked"
    }
  }
}

// The task was canceled, or reached its deadline, while some runs were still owed.
pub data Stopped {}

pub Stopped is Shown {
  fn text(self) -> Text { "stopped before every handler had run for every cutover" }
}

// Two handlers have this name, so after a restart one would be credited with the other's runs.
pub data RepeatedHandler { name: Text }

pub RepeatedHandler is Shown {
  fn text(self) -> Text { "more than one handler is named {@name}" }
}

// Runs each handler for every cutover, in date order, and returns once all of them have succeeded
// for the last. A run is due at its cutover, or at the handler's time that day if it has one. Those
// that are already due are run at once.
//
// `report` is called after each run, and that handler waits for it. If it fails, the handlers are
// canceled, and this fails in the same way. After a cancel, `report` has until 5 s after that
// cancel, which a slow action may already have used up. README.md shows how to save even then.
//
// To carry on after a restart, have `report` save the progress of each run that succeeded, and pass
// each handler's latest in `saved`, by its name. Progress that doesn't fit the schedule or the
// clock is refused before any handler runs.
pub fn Rotation.run_handlers<E: Copy>(
  self,
  handlers: scope fn() -> List<Handler>,
  report: scope concurrent fn(Run) fails E,
  saved: Map<Text, Progress> = Map(),
) fails E | RepeatedHandler | RefusedProgress | Stopped uses Clock, Timer, tasks {
  // No handler is left out. A claim can only call `handlers` if their actions use no ports, so the
  // next one is needed too. It leads to run_all's claim, which is about any handlers.
  claim if succeeds {
    every handler in handlers() {
      is_finished(handler.name, @cutovers, saved.get(handler.name))
    }
  }

  claim if succeeds {
    any run_all<Rotation>(rotation, _, given) returned _ {
      rotation.cutovers == @cutovers and identical(given, saved)
    }
  }

  // An action only gets a cutover that it owes, after the earlier ones, and never early.
  claim before HandlerFor<Cutover>.act(_, name, cutover) {
    @cutovers.has(cutover) and not is_done(cutover, saved.get(name))
  }

  claim before HandlerFor<Cutover>.act(_, name, cutover) {
    every earlier in @cutovers {
      earlier.date >= cutover.date
        or is_done(earlier, saved.get(name))
        or has_succeeded(name, earlier)
    }
  }

  claim before HandlerFor<Cutover>.act(_, _, cutover, time) {
    any clock.sleep_until(until, _) returned :woke { is_when_due(until, cutover, time, @zone) }
  }

  // A restart skips what was reported as done, so a false report would lose a run.
  claim before tell<Cutover>(_, run) {
    run.outcome is not :succeeded or has_succeeded(run.handler, run.cutover)
  }

  // Nothing is run or reported unless all of the progress has been accepted.
  claim before HandlerFor.act(_, _, _) { Schedule.first_refusal returned none }
  claim before tell(_, _) { Schedule.first_refusal returned none }

  claim every Schedule.first_refusal(_, _, _, _) returned found {
    if found is some(refusal) { fails RefusedProgress(refusal) }
  }

  // Each step down is the only way to an action, so no run escapes the claims below.
  claim never uses HandlerFor.act except [run_in_order]
  claim run_all.calls.size <= 1

  // It never gives up by itself.
  claim if fails {
    first_repeat returned some(_)
      or Schedule.first_refusal returned some(_)
      or tell failed _
      or was_interrupted()
  }

  runs.keeping(
    () => run_all(self, handlers().map(generic_handler), saved, run => report(plain_run(run)))
  )
}

// The same for a whole ballot, with the same claims. Each run gets all of one day's contests.
pub fn BallotRotation.run_handlers<E: Copy>(
  self,
  handlers: scope fn() -> List<BallotHandler>,
  report: scope concurrent fn(BallotRun) fails E,
  saved: Map<Text, Progress> = Map(),
) fails E | RepeatedHandler | RefusedBallotProgress | Stopped uses Clock, Timer, tasks {
  claim if succeeds {
    every handler in handlers() {
      is_finished(handler.name, @cutovers, saved.get(handler.name))
    }
  }

  claim if succeeds {
    any run_all<BallotRotation>(rotation, _, given) returned _ {
      rotation.cutovers == @cutovers and identical(given, saved)
    }
  }

  claim before HandlerFor<BallotCutover>.act(_, name, cutover) {
    @cutovers.has(cutover) and not is_done(cutover, saved.get(name))
  }

  claim before HandlerFor<BallotCutover>.act(_, name, cutover) {
    every earlier in @cutovers {
      earlier.date >= cutover.date
        or is_done(earlier, saved.get(name))
        or has_succeeded(name, earlier)
    }
  }

  claim before HandlerFor<BallotCutover>.act(_, _, cutover, time) {
    any clock.sleep_until(until, _) returned :woke { is_when_due(until, cutover, time, @zone) }
  }

  claim before tell<BallotCutover>(_, run) {
    run.outcome is not :succeeded or has_succeeded(run.handler, run.cutover)
  }

  claim before HandlerFor.act(_, _, _) { Schedule.first_refusal returned none }
  claim before tell(_, _) { Schedule.first_refusal returned none }

  claim every Schedule.first_refusal(_, _, _, _) returned found {
    if found is some(refusal) {
      fails RefusedBallotProgress(given)
        and given.handler == refusal.handler
        and given.run_again_from == refusal.run_again_from
        and given.reason == refusal.reason
        and given.titles == @differing_titles(saved.get(refusal.handler))
    }
  }

  claim never uses HandlerFor.act except [run_in_order]
  claim run_all.calls.size <= 1

  claim if fails {
    first_repeat returned some(_)
      or Schedule.first_refusal returned some(_)
      or tell failed _
      or was_interrupted()
  }

  runs.keeping(() => run_all(self, handlers(), saved, report))
}

// Each handler has a task of its own, so one that's failing or waiting doesn't hold up the others.
fn run_all<S: Schedule, E: Copy>(
  rotation: S,
  handlers: [HandlerFor<S.Cutover>],
  saved: Map<Text, Progress>,
  report: concurrent fn(RunFor<S.Cutover>) fails E,
) fails E | RepeatedHandler | S.Refusal | Stopped {
  // Every handler succeeds for every cutover that it owes.
  claim if succeeds {
    every handler in handlers {
      is_finished(handler.name, rotation.cutovers(), saved.get(handler.name))
    }
  }

  // None has a second task, which would repeat its runs.
  claim if succeeds { run_in_order.calls.size == handlers.size }

  // Each one keeps the time that it was given.
  claim before HandlerFor.act(_, name, _, time) {
    any handler in handlers { handler.name == name and handler.time == time }
  }

  // Handlers are refused only for sharing a name or for their progress. The other claims can tell
  // them apart by their names.
  spec has_own_names = has_no_repeats(handlers.map(handler => handler.name))

  claim if succeeds { has_own_names }
  claim if fails and has_own_names {
    Schedule.first_refusal returned some(_) or tell failed _ or was_interrupted()
  }

  // Every handler's progress is checked against this schedule and the clock, after their names.
  claim if has_own_names { Schedule.first_refusal.calls.size == 1 }
  claim before Schedule.first_refusal<S>(schedule, checked, given, now) {
    has_own_names
      and identical(schedule, rotation)
      and checked == handlers.map(handler => handler.name)
      and identical(given, saved)
      and last read_clock returned now
  }

  names = handlers.map(handler => handler.name)
  if first_repeat(names) is some(name) { fail RepeatedHandler { name } }
  if rotation.first_refusal(names, saved, read_clock()) is some(refusal) {
    fail rotation.explained(refusal, saved)
  }

  tasks.each_index(handlers.size, index => {
    handler = handlers[index]
    run_in_order(rotation, handler, saved.get(handler.name), report)
  })
}

fn run_in_order<S: Schedule, E>(
  rotation: S,
  handler: HandlerFor<S.Cutover>,
  saved: Progress?,
  report: fn(RunFor<S.Cutover>) fails E,
) fails E | Stopped {
  claim if succeeds { is_finished(handler.name, rotation.cutovers(), saved) }
  claim if fails { tell failed _ or was_interrupted() }
  claim never uses HandlerFor.act except [run_until_success]

  // No other handler is run from here.
  claim before HandlerFor.act(_, name, _, time) { name == handler.name and time == handler.time }

  // No cutover's runs start until this handler has succeeded for each earlier one.
  claim before run_until_success<S.Cutover>(_, cutover) {
    every earlier in rotation.cutovers() {
      if earlier.date() < cutover.date() {
        is_done(earlier, saved) or is_settled(handler.name, earlier)
      }
    }
  }

  // Only what's owed is run, and an old order never follows a newer one.
  claim before run_until_success<S.Cutover>(_, cutover) {
    rotation.cutovers().has(cutover)
      and not is_done(cutover, saved)
      and every run_until_success<S.Cutover>(_, earlier) returned _ {
        earlier.date() < cutover.date()
      }
  }

  // A report's progress is what was saved, plus the cutovers so far that have succeeded.
  claim before tell<S.Cutover>(_, run) {
    any index, cutover in rotation.cutovers() {
      cutover == run.cutover
        and is_advanced_by(
          run.progress,
          saved,
          rotation.cutovers()[..if run.outcome is :succeeded { index + 1 } else { index }],
        )
    }
  }

  var progress = saved else Progress.new()
  for position, cutover in rotation.cutovers() {
    invariant every run_until_success<S.Cutover>(_, earlier) returned _ {
      position > 0 and earlier.date() <= rotation.cutovers()[position - 1].date()
    }

    invariant is_advanced_by(progress, saved, rotation.cutovers()[..position])

    if progress.has(cutover) { continue }
    run_until_success(handler, cutover, rotation.zone(), edit progress, report)
  }
}

fn run_until_success<C: DayStart, E>(
  handler: HandlerFor<C>,
  cutover: C,
  zone: Zone,
  edit progress: Progress,
  report: fn(RunFor<C>) fails E,
) fails E | Stopped {
  claim if succeeds { is_settled(handler.name, cutover) }
  claim never uses HandlerFor.act except [run_once]

  // No run is early, or follows one that succeeded.
  claim before run_once<C>(_, given) {
    given == cutover
      and last clock.sleep_until(due_at(cutover, handler.time, zone)) returned :woke
      and not run_once returned :succeeded
  }

  // Each run is reported once, as it was, before the next one starts.
  claim before run_once(_, _) { tell.calls.size == run_once.calls.size }
  claim before tell<C>(_, run) {
    run.handler == handler.name
      and run.cutover == cutover
      and run.attempt == run_once.calls.size
      and run.attempt == tell.calls.size + 1
      and last run_once returned outcome
      and run.outcome == outcome
  }

  // The progress only gains this cutover, and only once it has succeeded.
  claim if succeeds { is_advanced_by(progress, old progress, [cutover]) }
  claim before tell<C>(_, run) {
    if run.outcome is :succeeded {
      is_advanced_by(run.progress, old progress, [cutover])
    } else {
      identical(run.progress, old progress)
    }
  }

  // The last run before a stop is reported too, unless it was cut short.
  claim if fails { run_once failed _ or tell.calls.size == run_once.calls.size }

  // It only gives up if it's stopped, and never carries on past a report that failed.
  claim if fails { tell failed _ or was_interrupted() }
  claim if succeeds { tell never failed }

  // There's one pause before each retry, of a minute at most.
  claim before run_once(_, _) { pause.calls.size == run_once.calls.size }
  claim before pause(delay) { delay <= 1m }

  due = due_at(cutover, handler.time, zone)
  var attempt = 1
  loop {
    // A retry waits for that too, in case the clock has been set back.
    :woke = clock.sleep_until(due) else fail Stopped {}
    outcome = run_once(handler, cutover)
    if outcome is :succeeded { progress.add(cutover) }

    // A stop mustn't keep a finished run from being saved, or the next start would repeat it. In a
    // package, tasks.uncanceled would give no longer, and would keep `report` from taking more.
    run = RunFor { handler: handler.name, cutover: copy cutover, attempt, outcome, progress }
    as_cleanup(() => tell(report, run))
    if outcome is :succeeded { return }

    delay = backoff.delay_after(attempt, first_retry_delay, longest_retry_delay)
    :woke = pause(delay) else fail Stopped {}
    attempt += 1
  }
}

// Returns when a handler with this time, or with none, may start on the cutover.
fn due_at<C: DayStart>(cutover: C, time: TimeOfDay?, zone: Zone) -> Moment {
  claim if 1 <= cutover.date().year <= 9998
      and is_first_instant(cutover.at(), cutover.date(), zone) {
    is_when_due(result, cutover, time, zone)
  }

  given = time else return cutover.at()
  first_reaching(cutover.date(), given, cutover.at(), zone)
}

fn run_once<C: DayStart>(handler: HandlerFor<C>, cutover: C) -> Outcome fails Stopped {
  // The outcome is what happened. A false success would lose a run, and a false failure repeat one.
  claim if succeeds and result is :succeeded { has_succeeded(handler.name, cutover) }
  claim if succeeds and result is :failed(_) { HandlerFor.act failed _ }
  claim if succeeds and result is :panicked { act_isolated failed tasks.StopReport(_) }
  claim HandlerFor.act.calls.size <= 1
  claim before ending_of(_, _) { is_canceled returned false }
  claim if succeeds { ending_of returned :whole(result) }

  // A run that has started is only left without an outcome if it's cut short.
  claim if fails {
    not HandlerFor.act called or ending_of returned :cut_short(_)
  }

  if is_canceled() { fail Stopped {} }

  // A handler whose wait was cut short may return normally with its work half done.
  :whole(outcome) = ending_of(handler, cutover) else fail Stopped {}
  outcome
}

fn outcome_of<C: DayStart>(handler: HandlerFor<C>, cutover: C) -> Outcome {
  act_isolated(handler, cutover) catch e {
    return match e {
      Failure(failure) => :failed(failure.reason)
      tasks.StopReport(_) => :panicked
    }
  }

  :succeeded
}

// Claims can name the calls of a method, but not those of a stored function, so only tests show
// that this calls the action. Nor can they read a Handler in a call, so its name and its time are
// passed too.
fn HandlerFor.act(self, name: Str, cutover: C, time: TimeOfDay?) fails Failure {
  proved require name == @name, time == @time

  @action(cutover)
}

// Claims can't name the calls of a parameter or of the tasks library, and one about Clock.now would
// cover the actions' calls too. So they name these instead. Keep each to a single call, since only
// tests would notice anything more.

fn tell<C, E>(report: fn(RunFor<C>) fails E, run: RunFor<C>) fails E { report(run) }

fn pause(delay: Duration) -> tasks.WaitEnd { tasks.sleep(delay) }

fn read_clock() -> Moment { Clock.now() }

fn is_canceled() -> Bool { tasks.is_canceled() }

fn act_isolated<C: DayStart>(handler: HandlerFor<C>, cutover: C) fails Failure | tasks.StopReport {
  tasks.isolated(() => handler.act(handler.name, cutover, handler.time))
}

fn ending_of<C: DayStart>(handler: HandlerFor<C>, cutover: C) -> tasks.Within<Outcome> {
  tasks.within(forever, () => outcome_of(handler, cutover))
}

// The claims above are written in terms of these definitions.

// Whether `moment` is the first at which the zone's clocks reach this time on the cutover's day, or
// with no time, is the cutover itself. Either way, it's never before the cutover.
spec fn is_when_due<C: DayStart>(moment: Moment, cutover: C, time: TimeOfDay?, zone: Zone) -> Bool {
  given = time else return moment == cutover.at()
  cutover.at() <= moment
    and has_reached(moment, cutover.date(), given, zone)
    and every earlier: Moment {
      if earlier < moment { not has_reached(earlier, cutover.date(), given, zone) }
    }
}

spec fn has_succeeded<C: DayStart>(name: Str, cutover: C) -> Bool {
  HandlerFor<C>.act(_, name, cutover) returned _
}

// Whether the handler has succeeded for this cutover, and that's been reported.
spec fn is_settled<C: DayStart>(name: Str, cutover: C) -> Bool {
  has_succeeded(name, cutover) and any tell<C>(_, run) returned _ {
    run.handler == name and run.cutover == cutover and run.outcome is :succeeded
  }
}

// Whether that's so for every cutover that the handler owes.
spec fn is_finished<C: DayStart>(name: Str, cutovers: [C], saved: Progress?) -> Bool {
  every cutover in cutovers { is_done(cutover, saved) or is_settled(name, cutover) }
}

// Whether a cancel or a deadline was noticed.
spec fn was_interrupted() -> Bool {
  is_canceled returned true
    or ending_of returned :cut_short(_)
    or (any pause(_) returned end { end is not :woke })
    or (any clock.sleep_until(_, _) returned end { end is not :woke })
}

// Whether an earlier process already ran the handler for this date, number and order.
spec fn is_done<C: DayStart>(cutover: C, saved: Progress?) -> Bool {
  saved is some(progress) and progress.has(cutover)
}

// Whether `progress` has these cutovers, and is the same as `saved` for every other day.
internal spec fn is_advanced_by<C: DayStart>(
  progress: Progress,
  saved: Progress?,
  cutovers: [C],
) -> Bool {
  (every cutover in cutovers { progress.has(cutover) })
    and (every day: Date {
      (any cutover in cutovers { cutover.date() == day })
        or progress.has_day(day) == (saved is some(before) and before.has_day(day))
    })
    and keeps_other_days<Cutover, C>(progress, saved, cutovers)
    and keeps_other_days<BallotCutover, C>(progress, saved, cutovers)
}

// Importers' claims use this, and may give it an empty list, whose type couldn't be inferred above.
pub spec fn is_advanced(progress: Progress, saved: Progress?, cutovers: [Cutover]) -> Bool {
  is_advanced_by(progress, saved, cutovers)
}

spec fn keeps_other_days<Kept: DayStart, C: DayStart>(
  progress: Progress,
  saved: Progress?,
  cutovers: [C],
) -> Bool {
  every other: Kept {
    (any cutover in cutovers { cutover.date() == other.date() })
      or progress.has(other) == is_done(other, saved)
  }
}
