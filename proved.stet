// The rules as an election office would put them, in terms of the clock on the wall and the public
// calls. This module is only here for its proofs.

must be proved

part proved_ballot, proved_restarts

import time { Date }
import zone { Zone }
import ./order { is_rotated }
import ./rotation {
  BallotCutover, BallotRotation, Calendar, Cutover, Progress, RefusedProgress, Rotation, Schedule,
  has_begun, is_advanced_by, is_rotated_ballot,
}

// Whether `date` is the latest that the clocks have shown by `moment`. That's just the local date,
// except while a clock that fell back across midnight is showing yesterday's again.
pub spec fn is_today(date: Date, moment: Moment, zone: Zone) -> Bool {
  (any shown: Moment { shown <= moment and zone.to_local(shown).date == date })
    and every earlier: Moment {
      if earlier <= moment { zone.to_local(earlier).date <= date }
    }
}

// No closure goes unnoticed. Either it takes away a day that would have had a cutover, or the
// office is told of it, and never both.
pub proof fn each_closure_closes_a_day_or_is_listed(calendar: Calendar, closure: Date) {
  require calendar.closed.has(closure)

  spec closes_a_day = Calendar { ..calendar, closed: [] }.open_days().has(closure)
    and not calendar.open_days().has(closure)

  claim closes_a_day != calendar.closures_outside_period().has(closure)
}

// Only the number of open days so far decides the order, however long each of them was.
pub proof fn order_follows_the_open_days(rotation: Rotation, today: Date, moment: Moment) {
  require is_today(today, moment, rotation.zone)

  spec open_so_far = rotation.calendar.open_days().count(date => date <= today)

  claim is_rotated(rotation.order_at(moment), rotation.base_order, max(0, open_so_far - 1))

  // Counting the cutovers that have passed is the same as counting the dates that have come.
  passed_by_date(rotation, today, moment)
  count_same(rotation.cutovers, cutover => cutover.at <= moment, cutover => cutover.date <= today)
}

// The order can't change between two moments unless an open day began between them. So it doesn't
// change on a closed day, or while people are voting.
pub proof fn only_an_open_day_shifts(
  rotation: Rotation,
  first_date: Date,
  first: Moment,
  last_date: Date,
  last: Moment,
) {
  require first <= last
  require is_today(first_date, first, rotation.zone), is_today(last_date, last, rotation.zone)
  require every date: Date {
    if first_date < date <= last_date { not rotation.calendar.is_open(date) }
  }

  claim rotation.order_at(first) == rotation.order_at(last)

  passed_by_date(rotation, first_date, first)
  passed_by_date(rotation, last_date, last)

  prove every cutover in rotation.cutovers { rotation.calendar.is_open(cutover.date) }
}

// What the handlers are told is what the voters get.
pub proof fn each_order_takes_effect(rotation: Rotation, index: Size) {
  require index < rotation.cutovers.size

  claim rotation.order_at(rotation.cutovers[index].at) == rotation.cutovers[index].order
}

// Nobody gets a second turn at the top until every other candidate has had one.
pub proof fn nobody_keeps_the_top(rotation: Rotation, earlier: Size, later: Size) {
  require earlier < later < rotation.cutovers.size, later - earlier < rotation.base_order.size

  claim rotation.cutovers[earlier].order[0] != rotation.cutovers[later].order[0]
}

// A run counts for the same number and order, and for nothing else on its date.
pub fn a_run_counts_for_just_its_order(edit progress: Progress, cutover: Cutover) {
  claim every other: Cutover {
    if other.date == cutover.date {
      progress.has(other) == (other.open_day == cutover.open_day and other.order == cutover.order)
    }
  }

  claim every other: BallotCutover {
    if other.date == cutover.date { not progress.has(other) }
  }

  progress.add(cutover)
}

// A cutover has passed exactly when its date has come.
proof fn passed_by_date<S: Schedule>(rotation: S, today: Date, moment: Moment) {
  require is_today(today, moment, rotation.zone())

  claim every cutover in rotation.cutovers() {
    (cutover.at() <= moment) == (cutover.date() <= today)
  }
}
