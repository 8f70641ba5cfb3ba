// The definitions that the claims about handlers are written in. None of this is ever run.

part of rotation

// Whether `moment` is the first at which the zone's clocks reach this time on the cutover's day, or
// with no time, is the cutover itself. Either way, it's never before the cutover.
spec fn is_when_due<C: DayStart>(moment: Moment, cutover: C, time: TimeOfDay?, zone: Zone) -> Bool {
  given = time else return moment == cutover.at()
  cutover.at() <= moment
    and has_reached(moment, cutover.date(), given, zone)
    and every earlier: Moment {
      if earlier < moment { not has_reached(earlier, cutover.date(), given, zone) }
    }
}

spec fn has_succeeded<C: DayStart>(name: Str, cutover: C) -> Bool {
  HandlerFor<C>.act(_, name, cutover) returned _
}

// Whether the handler has succeeded for this cutover, and that's been reported.
spec fn is_settled<C: DayStart>(name: Str, cutover: C) -> Bool {
  has_succeeded(name, cutover) and any tell<C>(_, run) returned _ {
    run.handler == name and run.cutover == cutover and run.outcome is :succeeded
  }
}

// Whether that's so for every cutover that the handler owes.
spec fn is_finished<C: DayStart>(name: Str, cutovers: [C], saved: Progress?) -> Bool {
  every cutover in cutovers { is_done(cutover, saved) or is_settled(name, cutover) }
}

// Whether a cancel or a deadline was noticed.
spec fn was_interrupted() -> Bool {
  is_canceled returned true
    or ending_of returned :cut_short(_)
    or (any pause(_) returned end { end is not :woke })
    or (any clock.sleep_until(_, _) returned end { end is not :woke })
}

// Whether an earlier process already ran the handler for this date, number and order.
spec fn is_done<C: DayStart>(cutover: C, saved: Progress?) -> Bool {
  saved is some(progress) and progress.has(cutover)
}

// Whether `progress` has these cutovers, and is the same as `saved` for every other day.
internal spec fn is_advanced_by<C: DayStart>(
  progress: Progress,
  saved: Progress?,
  cutovers: [C],
) -> Bool {
  (every cutover in cutovers { progress.has(cutover) })
    and (every day: Date {
      (any cutover in cutovers { cutover.date() == day })
        or progress.has_day(day) == (saved is some(before) and before.has_day(day))
    })
    and keeps_other_days<Cutover, C>(progress, saved, cutovers)
    and keeps_other_days<BallotCutover, C>(progress, saved, cutovers)
}

// Importers' claims use this, and may give it an empty list, whose type couldn't be inferred above.
pub spec fn is_advanced(progress: Progress, saved: Progress?, cutovers: [Cutover]) -> Bool {
  is_advanced_by(progress, saved, cutovers)
}

spec fn keeps_other_days<Kept: DayStart, C: DayStart>(
  progress: Progress,
  saved: Progress?,
  cutovers: [C],
) -> Bool {
  every other: Kept {
    (any cutover in cutovers { cutover.date() == other.date() })
      or progress.has(other) == is_done(other, saved)
  }
}
