// Checks a start, and then takes each handler through the cutovers that it owes.

part of rotation

import tasks

// Each handler has a task of its own, so one that's failing or waiting doesn't hold up the others.
fn run_all<S: Schedule, E: Copy>(
  rotation: S,
  handlers: [HandlerFor<S.Cutover>],
  saved: Map<Text, Progress>,
  report: concurrent fn(RunFor<S.Cutover>) fails E,
) fails E | RepeatedHandler | S.Refusal | Stopped {
  // Every handler succeeds for every cutover that it owes.
  claim if succeeds {
    every handler in handlers {
      is_finished(handler.name, rotation.cutovers(), saved.get(handler.name))
    }
  }

  // None has a second task, which would repeat its runs.
  claim if succeeds { run_in_order.calls.size == handlers.size }

  // Each one keeps the time that it was given.
  claim before HandlerFor.act(_, name, _, time) {
    any handler in handlers { handler.name == name and handler.time == time }
  }

  // Handlers are refused only for sharing a name or for their progress. The other claims can tell
  // them apart by their names.
  spec has_own_names = has_no_repeats(handlers.map(handler => handler.name))

  claim if succeeds { has_own_names }
  claim if fails and has_own_names {
    Schedule.first_refusal returned some(_) or tell failed _ or was_interrupted()
  }

  // Every handler's progress is checked against this schedule and the clock, after their names.
  claim if has_own_names { Schedule.first_refusal.calls.size == 1 }
  claim before Schedule.first_refusal<S>(schedule, checked, given, now) {
    has_own_names
      and identical(schedule, rotation)
      and checked == handlers.map(handler => handler.name)
      and identical(given, saved)
      and last read_clock returned now
  }

  names = handlers.map(handler => handler.name)
  if first_repeat(names) is some(name) { fail RepeatedHandler { name } }
  if rotation.first_refusal(names, saved, read_clock()) is some(refusal) {
    fail rotation.explained(refusal, saved)
  }

  tasks.each_index(handlers.size, index => {
    handler = handlers[index]
    run_in_order(rotation, handler, saved.get(handler.name), report)
  })
}

fn run_in_order<S: Schedule, E>(
  rotation: S,
  handler: HandlerFor<S.Cutover>,
  saved: Progress?,
  report: fn(RunFor<S.Cutover>) fails E,
) fails E | Stopped {
  claim if succeeds { is_finished(handler.name, rotation.cutovers(), saved) }
  claim if fails { tell failed _ or was_interrupted() }
  claim never uses HandlerFor.act except [run_until_success]

  // No other handler is run from here.
  claim before HandlerFor.act(_, name, _, time) { name == handler.name and time == handler.time }

  // No cutover's runs start until this handler has succeeded for each earlier one.
  claim before run_until_success<S.Cutover>(_, cutover) {
    every earlier in rotation.cutovers() {
      if earlier.date() < cutover.date() {
        is_done(earlier, saved) or is_settled(handler.name, earlier)
      }
    }
  }

  // Only what's owed is run, and an old order never follows a newer one.
  claim before run_until_success<S.Cutover>(_, cutover) {
    rotation.cutovers().has(cutover)
      and not is_done(cutover, saved)
      and every run_until_success<S.Cutover>(_, earlier) returned _ {
        earlier.date() < cutover.date()
      }
  }

  // A report's progress is what was saved, plus the cutovers so far that have succeeded.
  claim before tell<S.Cutover>(_, run) {
    any index, cutover in rotation.cutovers() {
      cutover == run.cutover
        and is_advanced_by(
          run.progress,
          saved,
          rotation.cutovers()[..if run.outcome is :succeeded { index + 1 } else { index }],
        )
    }
  }

  var progress = saved else Progress.new()
  for position, cutover in rotation.cutovers() {
    invariant every run_until_success<S.Cutover>(_, earlier) returned _ {
      position > 0 and earlier.date() <= rotation.cutovers()[position - 1].date()
    }

    invariant is_advanced_by(progress, saved, rotation.cutovers()[..position])

    if progress.has(cutover) { continue }
    run_until_success(handler, cutover, rotation.zone(), edit progress, report)
  }
}
