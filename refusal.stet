// Decides whether a handler can carry on from its saved progress.

part of rotation

// This handler's progress can't be trusted, so no handler was run. Cutting it back to before
// `run_again_from` clears the refusal.
pub data RefusedProgress { handler: Text, run_again_from: Date }

pub RefusedProgress is Shown {
  fn text(self) -> Text {
    "{@handler} has to run again from {@run_again_from}, because the schedule differs from its saved progress"
  }
}

fn Rotation.refusal(self, handler: Str, progress: Progress) -> RefusedProgress? {
  latest_day = try progress.latest_day()
  missed = try @cutovers.first_where(each => each.date <= latest_day and not progress.has(each))
  RefusedProgress { handler, run_again_from: missed.date }
}
