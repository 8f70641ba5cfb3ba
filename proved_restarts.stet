// The rules about restarts, each written once for both kinds of rotation.

part of proved

// A private generic rule is proved for just the types that it's used with, so this uses each rule
// below with both. They're plain functions, since Stet doesn't list a private lemma's claims.
pub fn restart_rules_hold_for_both_kinds(
  one: Rotation,
  whole: BallotRotation,
  edit progress: Progress,
  saved: Progress?,
  refusal: RefusedProgress,
  count: Size,
  start: Moment,
  now: Moment,
) {
  accepted_progress_is_in_the_past(one, progress, now)
  accepted_progress_is_in_the_past(whole, progress, now)
  an_unchanged_restart_is_accepted(one, saved, start, count, progress, now)
  an_unchanged_restart_is_accepted(whole, saved, start, count, progress, now)
  cutting_back_clears_a_refusal(one, edit progress, refusal, now)
  cutting_back_clears_a_refusal(whole, edit progress, refusal, now)
}

// Progress that's accepted skips no midnight that's still to come, and what's left to run comes
// after all of it, so an old ballot never replaces a newer one.
fn accepted_progress_is_in_the_past<S: Schedule>(rotation: S, progress: Progress, now: Moment) {
  claim if rotation.accepts(progress, now) {
    every cutover in rotation.cutovers() {
      if progress.has(cutover) { cutover.at() <= now }
    }
  }

  claim if rotation.accepts(progress, now) {
    every cutover in rotation.cutovers() {
      progress.has(cutover) or every day: Date {
        if progress.has_day(day) { day < cutover.date() }
      }
    }
  }
}

// With the same schedule, and a clock that hasn't gone back, a restart accepts the progress that
// was reported after any number of cutovers.
fn an_unchanged_restart_is_accepted<S: Schedule>(
  rotation: S,
  saved: Progress?,
  start: Moment,
  count: Size,
  reported: Progress,
  restart: Moment,
) {
  claim if rotation.accepts(saved, start)
      and start <= restart
      and count <= rotation.cutovers().size
      and is_advanced_by(reported, saved, rotation.cutovers()[..count])
      and every cutover in rotation.cutovers()[..count] { cutover.at() <= restart } {
    rotation.accepts(reported, restart)
  }
}

// Cutting back clears a refusal, and leaves just that day and the later ones to be run. A
// RefusedBallotProgress has the day and the reason of a refusal like this one.
fn cutting_back_clears_a_refusal<S: Schedule>(
  rotation: S,
  edit progress: Progress,
  refusal: RefusedProgress,
  now: Moment,
) {
  spec was_refused = rotation.is_true_refusal(refusal, old progress, now)

  claim if was_refused { rotation.accepts(progress, now) }
  claim if was_refused {
    every cutover in rotation.cutovers() {
      progress.has(cutover) == (cutover.date() < refusal.run_again_from)
    }
  }

  // What's left is before a day that has begun, or before the first open day.
  proof passed_days_have_begun(rotation, now)
  prove if rotation.is_true_refusal(refusal, progress, now) {
    every index, cutover in rotation.cutovers() {
      if index > 0 and cutover.date() == refusal.run_again_from { cutover.at() <= now }
    }
  }

  progress.cut_back_before(refusal.run_again_from)
}

proof fn passed_days_have_begun<S: Schedule>(rotation: S, now: Moment) {
  claim every cutover in rotation.cutovers() {
    every day: Date {
      if cutover.at() <= now and day <= cutover.date() { has_begun(day, now, rotation.zone()) }
    }
  }
}
