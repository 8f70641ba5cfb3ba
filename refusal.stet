// Decides whether a handler can carry on from its saved progress.

part of rotation

// This handler's progress can't be trusted, so no handler was run. Cutting it back to before
// `run_again_from` clears the refusal.
pub data RefusedProgress { handler: Text, run_again_from: Date, reason: Mismatch }

pub type Mismatch = schedule_differs | ahead_of_clock | both

pub RefusedProgress is Shown {
  fn text(self) -> Text {
    why = match @reason {
      :schedule_differs => "differs from the schedule"
      :ahead_of_clock => "is ahead of the clock"
      :both => "differs from the schedule and is ahead of the clock"
    }

    "{@handler} has to run again from {@run_again_from}, because its saved progress {why}"
  }
}

// The same for a whole ballot, with the titles of the contests to look at. It's a type of its own
// because a new field would break the programs that take a RefusedProgress apart.
pub data RefusedBallotProgress {
  handler: Text,
  run_again_from: Date,
  reason: Mismatch,
  titles: List<Text>,
}

pub RefusedBallotProgress is Shown {
  fn text(self) -> Text {
    refusal = RefusedProgress {
      handler: @handler,
      run_again_from: @run_again_from,
      reason: @reason,
    }

    if @titles.is_empty() { return "{refusal}" }

    // Titles often have commas.
    "{refusal}. These contests differ: {@titles.join("; ")}"
  }
}

// Returns the refusal of the first handler that has one.
fn Schedule.first_refusal(
  self,
  names: [Text],
  saved: Map<Text, Progress>,
  now: Moment,
) -> RefusedProgress? {
  claim (result is none) == every name in names { @accepts(saved.get(name), now) }
  claim if result is some(refusal) {
    any index, name in names {
      refusal.handler == name
        and saved.get(name) is some(progress)
        and @is_true_refusal(refusal, progress, now)
        and every earlier in names[..index] { @accepts(saved.get(earlier), now) }
    }
  }

  for name in names {
    progress = saved.get(name) else continue
    if @refusal(name, progress, now) is some(refusal) { return refusal }
  }

  none
}

fn Schedule.refusal(self, handler: Str, progress: Progress, now: Moment) -> RefusedProgress? {
  claim (result is none) == @accepts(progress, now)
  claim if result is some(refusal) {
    refusal.handler == handler and @is_true_refusal(refusal, progress, now)
  }

  latest_day = try progress.latest_day()
  first_day = @first_day()
  if latest_day < first_day { return none }

  missed = @cutovers().first_where(each => each.date() <= latest_day and not progress.has(each))

  // This compares instants and not local dates, since the clocks may fall back across midnight.
  // No schedule reaches the year 9999, where a day's start can't be trusted.
  if latest_day.year < 9999 and @zone().start_of_day(latest_day) <= now {
    cutover = missed else return none
    return RefusedProgress { handler, run_again_from: cutover.date(), reason: :schedule_differs }
  }

  latest_begun = @cutovers().last_where(each => each.at() <= now)?.date() else first_day
  if missed is some(cutover) {
    RefusedProgress { handler, run_again_from: min(cutover.date(), latest_begun), reason: :both }
  } else {
    RefusedProgress { handler, run_again_from: latest_begun, reason: :ahead_of_clock }
  }
}

// Compares the first ballot that the handler missed with the one that it published for that date.
fn BallotRotation.differing_titles(self, saved: Progress?) -> List<Text> {
  claim if not (saved is some(progress) and @differs_from(progress)) { result.is_empty() }
  claim if saved is some(progress) {
    every index, cutover in @cutovers {
      if is_missed(cutover, progress)
          and every earlier in @cutovers[..index] { not is_missed(earlier, progress) } {
        if progress.ballot_for(cutover.date) is some(published) {
          result == cutover.ballot.titles_changed_from(published)
        } else {
          result.is_empty()
        }
      }
    }
  }

  progress = saved else return []
  cutover = @cutovers.first_where(each => not progress.has(each)) else return []
  published = progress.ballot_for(cutover.date) else return []
  cutover.ballot.titles_changed_from(published)
}

// The claims above are written in terms of these definitions.

internal spec fn Schedule.accepts(self, saved: Progress?, now: Moment) -> Bool {
  progress = saved else return true
  not @differs_from(progress) and not is_ahead(progress, self, now)
}

spec fn Schedule.differs_from(self, progress: Progress) -> Bool {
  any cutover in @cutovers() { is_missed(cutover, progress) }
}

// Whether the progress has gone past this cutover without succeeding for it.
spec fn is_missed<C: DayStart>(cutover: C, progress: Progress) -> Bool {
  not progress.has(cutover) and any day: Date { progress.has_day(day) and cutover.date() <= day }
}

// Whether the progress reaches the first open day, and has a day that hasn't begun.
spec fn is_ahead(progress: Progress, rotation: any Schedule, now: Moment) -> Bool {
  any day: Date {
    progress.has_day(day)
      and rotation.cutovers()[0].date() <= day
      and not has_begun(day, now, rotation.zone())
  }
}

// Whether the zone's clocks have ever shown this day, or a later one.
pub spec fn has_begun(day: Date, now: Moment, zone: Zone) -> Bool {
  day.year < 9999 and any shown: Moment { shown <= now and zone.to_local(shown).date >= day }
}

// Whether the refusal's reason is the whole truth, and its day is the first that has to run again.
internal spec fn Schedule.is_true_refusal(
  self,
  refusal: RefusedProgress,
  progress: Progress,
  now: Moment,
) -> Bool {
  (refusal.reason is not :ahead_of_clock) == @differs_from(progress)
    and (refusal.reason is not :schedule_differs) == is_ahead(progress, self, now)
    and any index, cutover in @cutovers() {
      cutover.date() == refusal.run_again_from
        and @has_to_run_again(index, progress, now)
        and every earlier in 0..index { not @has_to_run_again(earlier, progress, now) }
    }
}

// That's so of a cutover that was missed. If the progress is ahead of the clock, it's also so of
// the latest cutover that has come, and of those that haven't.
spec fn Schedule.has_to_run_again(self, index: Int, progress: Progress, now: Moment) -> Bool {
  0 <= index < @cutovers().size
    and (is_missed(@cutovers()[index], progress)
      or (is_ahead(progress, self, now)
        and every later in index + 1..@cutovers().size { now < @cutovers()[later].at() }))
}

// An importer's claims can't name the trait, so they have these.

pub spec fn Rotation.accepts(self, saved: Progress?, now: Moment) -> Bool {
  Schedule.accepts(self, saved, now)
}

pub spec fn Rotation.is_true_refusal(
  self,
  refusal: RefusedProgress,
  progress: Progress,
  now: Moment,
) -> Bool {
  Schedule.is_true_refusal(self, refusal, progress, now)
}
