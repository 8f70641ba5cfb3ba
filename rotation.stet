// Rotates the order of candidates on each open day of early voting. This file lists the module's
// parts, and has one contest's schedule.

pub module

must be proved

// A panic here would stop every handler, or leave a polling site without an order.
must only panic explicitly

// A whole ballot, and its schedule.
part ballot, ballot_rotation

// What both kinds of rotation share.
part names, open_days, problem, refusal, schedule

// What offices call to run their handlers, and then how that's done and what's claimed of it.
part handlers/types, handlers/one_contest, handlers/whole_ballot
part handlers/run_all, handlers/retry, handlers/named_calls, handlers/promises, handlers/specs

import time { Date, Hour, MinuteOrSecond, TimeOfDay }
import zone { Zone }
import ./calendar
import ./due { first_reaching, has_reached }
import ./order { is_rotated, rotated }
import ./progress { Publishable }

pub type Calendar = calendar.Calendar
pub type Progress = progress.Progress

// The start of an open day. `open_day` counts the open days from 1, and `at` is the day's first
// local instant, which is midnight unless the clocks skip it. If midnight comes twice, it's the
// first.
pub data Cutover { open_day: Int, date: Date, at: Moment, order: List<Text> }

// One contest's schedule. All of it is worked out from dates at the start, so no answer depends on
// how long a day lasts, or on when the program was running.
pub type Rotation {
  pub readonly base_order: List<Text>,
  pub readonly calendar: Calendar,
  pub readonly zone: Zone,
  pub readonly cutovers: List<Cutover>,
}
  claim is_valid_order(@base_order)
  claim @cutovers.size > 0

  // Each open day has one cutover, and no other day has any.
  claim @cutovers.map(cutover => cutover.date) == @calendar.open_days()

  // The k-th has the base order rotated by k − 1, with nobody lost or repeated.
  claim every index, cutover in @cutovers {
    cutover.open_day == index + 1
      and is_rotated(cutover.order, @base_order, index)
      and is_permutation(cutover.order, @base_order)
  }

  claim every cutover in @cutovers { is_first_instant(cutover.at, cutover.date, @zone) }
  claim every cutover in @cutovers { 1 <= cutover.date.year <= 9998 }

  // They're in order, and no two share an instant, so each order is in force for a while.
  claim every later in 0..@cutovers.size {
    every earlier in 0..later {
      @cutovers[earlier].at < @cutovers[later].at
        and @cutovers[earlier].date < @cutovers[later].date
    }
  }

pub fn Rotation.new(
  take base_order: List<Text>,
  take calendar: Calendar,
  take zone: Zone,
) -> Rotation fails Problem {
  claim if succeeds {
    result.base_order == old base_order
      and result.calendar == old calendar
      and identical(result.zone, old zone)
  }

  claim succeeds == (is_valid_order(old base_order) and is_valid_calendar(old calendar, old zone))
  claim if fails problem { is_true_of(problem, old base_order, old calendar, old zone) }
  claim if fails problem { is_earliest(problem, old calendar, old zone) }

  // A refusal builds no day's order, so it's prompt however many names there are.
  claim if fails { rotated never called }

  if base_order.is_empty() { fail :no_candidates }

  // A name that was listed twice would come first twice as often as the others.
  if first_repeat(base_order) is some(name) { fail :repeated_candidate(name) }

  (dates, starts) = checked_open_days(calendar, zone)
  var cutovers = List<Cutover>()
  for index, date in dates {
    at = starts[index]
    cutovers.push(Cutover { open_day: index + 1, date, at, order: rotated(base_order, index) })
  }

  Rotation { base_order, calendar, zone, cutovers }
}

// Returns the order in force: the latest open day's, or the base order before the first one.
pub fn Rotation.order_at(self, moment: Moment) -> List<Text> {
  claim is_rotated(result, @base_order, max(0, @cutovers.count(each => each.at <= moment) - 1))
  claim is_permutation(result, @base_order)

  if @latest_cutover(moment) is some(cutover) { cutover.order } else { @base_order }
}

// Returns the last cutover at or before `moment`, or none if voting hasn't begun by then.
pub fn Rotation.latest_cutover(self, moment: Moment) -> Cutover? {
  claim result == @cutovers.filter(cutover => cutover.at <= moment).last()

  try @cutovers[..@count_until(moment)].last()
}

// Returns the cutovers that are still to come at `moment`, earliest first.
pub fn Rotation.cutovers_after(self, moment: Moment) -> [Cutover] {
  claim result == @cutovers.filter(cutover => cutover.at > moment)

  @cutovers[@count_until(moment)..]
}
