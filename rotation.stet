// Rotates the order of candidates on each open day of early voting. This file has one contest's
// schedule, and ballot_rotation.stet has a whole ballot's.

pub module

must be proved

// A panic here would stop every handler, or leave a polling site without an order.
must only panic explicitly

part ballot, ballot_rotation, refusal, schedule
part handlers/types, handlers/one_contest, handlers/whole_ballot
part handlers/run_all, handlers/retry, handlers/named_calls, handlers/specs, handlers/promises

import time { Date, Hour, MinuteOrSecond, TimeOfDay }
import zone { Zone }
import ./calendar
import ./due { first_reaching, has_reached }
import ./order { is_rotated, rotated }
import ./progress { Published }

pub type Calendar = calendar.Calendar
pub type Progress = progress.Progress

// The start of an open day. `open_day` counts the open days from 1, and `at` is the day's first
// local instant, which is midnight unless the clocks skip it. If midnight comes twice, it's the
// first.
pub data Cutover { open_day: Int, date: Date, at: Moment, order: List<Text> }

// One contest's schedule. All of it is worked out from dates at the start, so no answer depends on
// how long a day lasts, or on when the program was running.
pub type Rotation {
  pub readonly base_order: List<Text>,
  pub readonly calendar: Calendar,
  pub readonly zone: Zone,
  pub readonly cutovers: List<Cutover>,
}
  claim is_valid_order(@base_order)
  claim @cutovers.size > 0

  // Each open day has one cutover, and no other day has any.
  claim @cutovers.map(cutover => cutover.date) == @calendar.open_days()

  // The k-th has the base order rotated by k − 1, with nobody lost or repeated.
  claim every index, cutover in @cutovers {
    cutover.open_day == index + 1
      and is_rotated(cutover.order, @base_order, index)
      and is_permutation(cutover.order, @base_order)
  }

  claim every cutover in @cutovers { is_first_instant(cutover.at, cutover.date, @zone) }
  claim every cutover in @cutovers { 1 <= cutover.date.year <= 9998 }

  // They're in order, and no two share an instant, so each order is in force for a while.
  claim every later in 0..@cutovers.size {
    every earlier in 0..later {
      @cutovers[earlier].at < @cutovers[later].at
        and @cutovers[earlier].date < @cutovers[later].date
    }
  }

pub type Problem =
  | no_candidates
  | repeated_candidate(Text)
  | no_open_days
  | year_out_of_range(Date)
  | date_skipped_by_zone(Date)

pub Problem is Shown {
  fn text(self) -> Text {
    match self {
      :no_candidates => "the base order has no candidates"
      :repeated_candidate(name) => "the base order has {name} more than once"
      :no_open_days => "the calendar has no open days"
      :year_out_of_range(date) => "{date} isn't in the years 1 to 9998"
      :date_skipped_by_zone(date) => "the time zone skips all of {date}, so it has to be closed"
    }
  }
}

pub fn Rotation.new(
  take base_order: List<Text>,
  take calendar: Calendar,
  take zone: Zone,
) -> Rotation fails Problem {
  claim if succeeds {
    result.base_order == old base_order
      and result.calendar == old calendar
      and identical(result.zone, old zone)
  }

  claim succeeds == (is_valid_order(old base_order) and is_valid_calendar(old calendar, old zone))
  claim if fails problem { is_true_of(problem, old base_order, old calendar, old zone) }
  claim if fails problem { is_earliest(problem, old calendar, old zone) }

  // A refusal builds no day's order, so it's prompt however many names there are.
  claim if fails { rotated never called }

  if base_order.is_empty() { fail :no_candidates }

  // A name that was listed twice would come first twice as often as the others.
  if first_repeat(base_order) is some(name) { fail :repeated_candidate(name) }

  dates = calendar.open_days()
  if dates.is_empty() { fail :no_open_days }

  // Every day is checked before any order is built, since a wrong calendar may have millions.
  starts = dates.map(date => first_instant(date, zone))

  var cutovers = List<Cutover>()
  for index, date in dates {
    at = starts[index]
    cutovers.push(Cutover { open_day: index + 1, date, at, order: rotated(base_order, index) })
  }

  Rotation { base_order, calendar, zone, cutovers }
}

// Returns the order in force: the latest open day's, or the base order before the first one.
pub fn Rotation.order_at(self, moment: Moment) -> List<Text> {
  claim is_rotated(result, @base_order, max(0, @cutovers.count(each => each.at <= moment) - 1))
  claim is_permutation(result, @base_order)

  if @latest_cutover(moment) is some(cutover) { cutover.order } else { @base_order }
}

// Returns the last cutover at or before `moment`, or none if voting hasn't begun by then.
pub fn Rotation.latest_cutover(self, moment: Moment) -> Cutover? {
  claim result == @cutovers.filter(cutover => cutover.at <= moment).last()

  try @cutovers[..@count_until(moment)].last()
}

// Returns the cutovers that are still to come at `moment`, earliest first.
pub fn Rotation.cutovers_after(self, moment: Moment) -> [Cutover] {
  claim result == @cutovers.filter(cutover => cutover.at > moment)

  @cutovers[@count_until(moment)..]
}

fn first_repeat(names: [Text]) -> Text? {
  claim (result is none) == has_no_repeats(names)
  claim if result is some(name) { is_repeated(name, names) }

  var seen = Set<Text>()
  for index, name in names {
    invariant every other: Text { seen.has(other) == names[..index].has(other) }

    if seen.has(name) { return name }
    seen.add(name)
  }

  none
}

fn first_instant(date: Date, zone: Zone) -> Moment fails Problem {
  claim succeeds == can_be_open(date, zone)
  claim if succeeds { is_first_instant(result, date, zone) }

  // Local times are clamped in the years 0 and 9999, so a day's start can't be trusted there.
  if date.year is 0 | 9999 { fail :year_out_of_range(date) }

  // A zone can skip a whole date, as Samoa did in 2011. Nobody would see that day's order, so its
  // shift would be lost.
  at = zone.start_of_day(date)
  if zone.to_local(at).date != date { fail :date_skipped_by_zone(date) }
  at
}

// The claims above are written in terms of these definitions.

// Whether the zone's clocks show `date` at `at`, and only earlier dates before then.
pub spec fn is_first_instant(at: Moment, date: Date, zone: Zone) -> Bool {
  zone.to_local(at).date == date and every earlier: Moment {
    if earlier < at { zone.to_local(earlier).date < date }
  }
}

pub spec fn is_valid_order(names: [Text]) -> Bool { names.size > 0 and has_no_repeats(names) }

pub spec fn has_no_repeats(names: [Text]) -> Bool {
  every i in 0..names.size {
    every j in 0..i { names[i] != names[j] }
  }
}

pub spec fn is_repeated(name: Str, names: [Text]) -> Bool {
  any i in 0..names.size { names[i] == name and names[..i].has(name) }
}

// Whether the input really has this problem, so that the office is told the right thing to change.
pub spec fn is_true_of(problem: Problem, names: [Text], calendar: Calendar, zone: Zone) -> Bool {
  match problem {
    :no_candidates => names.size == 0
    :repeated_candidate(name) => is_repeated(name, names)
    :no_open_days => every date: Date { not calendar.is_open(date) }
    :year_out_of_range(date) => calendar.is_open(date) and not (1 <= date.year <= 9998)
    :date_skipped_by_zone(date) => calendar.is_open(date)
      and every at: Moment { not is_first_instant(at, date, zone) }
  }
}

// Whether nothing is wrong with the open days before the one that the problem gives, if it gives
// one.
spec fn is_earliest(problem: Problem, calendar: Calendar, zone: Zone) -> Bool {
  match problem {
    :no_candidates | :repeated_candidate(_) | :no_open_days => true
    :year_out_of_range(date)
      | :date_skipped_by_zone(date) => every earlier in calendar.open_days() {
        if earlier < date { can_be_open(earlier, zone) }
      }
  }
}

pub spec fn is_valid_calendar(calendar: Calendar, zone: Zone) -> Bool {
  calendar.open_days().size > 0 and every date in calendar.open_days() { can_be_open(date, zone) }
}

pub spec fn can_be_open(date: Date, zone: Zone) -> Bool {
  1 <= date.year <= 9998 and zone.to_local(zone.start_of_day(date)).date == date
}
