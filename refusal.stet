// Decides whether a handler can carry on from its saved progress.

part of rotation

// This handler's progress can't be trusted, so no handler was run. Cutting it back to before
// `run_again_from` clears the refusal.
pub data RefusedProgress { handler: Text, run_again_from: Date, reason: Mismatch }

pub type Mismatch = schedule_differs | ahead_of_clock | both

pub RefusedProgress is Shown {
  fn text(self) -> Text {
    why = match @reason {
      :schedule_differs => "differs from the schedule"
      :ahead_of_clock => "is ahead of the clock"
      :both => "differs from the schedule and is ahead of the clock"
    }

    "{@handler} has to run again from {@run_again_from}, because its saved progress {why}"
  }
}

fn Rotation.refusal(self, handler: Str, progress: Progress, now: Moment) -> RefusedProgress? {
  latest_day = try progress.latest_day()
  first_day = @cutovers[0].date
  if latest_day < first_day { return none }

  missed = @cutovers.first_where(each => each.date <= latest_day and not progress.has(each))

  // This compares instants and not local dates, since the clocks may fall back across midnight.
  if @zone.start_of_day(latest_day) <= now {
    return RefusedProgress { handler, run_again_from: (try missed).date, reason: :schedule_differs }
  }

  latest_begun = @latest_cutover(now)?.date else first_day
  if missed is some(cutover) {
    RefusedProgress { handler, run_again_from: min(cutover.date, latest_begun), reason: :both }
  } else {
    RefusedProgress { handler, run_again_from: latest_begun, reason: :ahead_of_clock }
  }
}
