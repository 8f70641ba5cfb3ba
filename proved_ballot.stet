// How a whole ballot compares with each of its contests alone, and proved.stet's rules for it.
// Those are stated again because they're about other calls and fields, such as `ballot_at` in place
// of `order_at`.

part of proved

// Each contest's names are as they'd be if it stood alone, and its fixed lines follow them.
pub proof fn each_contest_is_as_if_alone(
  whole: BallotRotation,
  index: Size,
  alone: Rotation,
  moment: Moment,
) {
  require index < whole.contests.size, alone.base_order == whole.contests[index].base_order
  require alone.calendar == whole.calendar, identical(alone.zone, whole.zone)

  claim whole.ballot_at(moment).contests[index].lines
    == alone.order_at(moment) + whole.contests[index].fixed_lines

  same_days_start_together(whole, alone)
}

pub proof fn same_days_start_together(whole: BallotRotation, alone: Rotation) {
  require alone.calendar == whole.calendar, identical(alone.zone, whole.zone)

  claim whole.cutovers.size == alone.cutovers.size
  claim every index, cutover in whole.cutovers {
    cutover.date == alone.cutovers[index].date and cutover.at == alone.cutovers[index].at
  }
}

// Only the number of open days so far decides the ballot, however long each of them was.
pub proof fn ballot_follows_the_open_days(rotation: BallotRotation, today: Date, moment: Moment) {
  require is_today(today, moment, rotation.zone)

  spec open_so_far = rotation.calendar.open_days().count(date => date <= today)

  claim is_rotated_ballot(rotation.ballot_at(moment), rotation.contests, max(0, open_so_far - 1))

  // Counting the cutovers that have passed is the same as counting the dates that have come.
  passed_by_date(rotation, today, moment)
}

pub proof fn only_an_open_day_shifts_the_ballot(
  rotation: BallotRotation,
  first_date: Date,
  first: Moment,
  last_date: Date,
  last: Moment,
) {
  require first <= last
  require is_today(first_date, first, rotation.zone), is_today(last_date, last, rotation.zone)
  require every date: Date {
    if first_date < date <= last_date { not rotation.calendar.is_open(date) }
  }

  claim rotation.ballot_at(first) == rotation.ballot_at(last)

  passed_by_date(rotation, first_date, first)

  // With no open day in between, the same cutovers have passed by the later moment.
  passed_by_date(rotation, last_date, last)

  prove every cutover in rotation.cutovers { rotation.calendar.is_open(cutover.date) }
}

// What the handlers are told is what the voters get.
pub proof fn each_ballot_takes_effect(rotation: BallotRotation, index: Size) {
  require index < rotation.cutovers.size

  claim rotation.ballot_at(rotation.cutovers[index].at) == rotation.cutovers[index].ballot
}

pub proof fn nobody_keeps_the_top_of_a_contest(
  rotation: BallotRotation,
  index: Size,
  earlier: Size,
  later: Size,
) {
  require index < rotation.contests.size, earlier < later < rotation.cutovers.size
  require later - earlier < rotation.contests[index].base_order.size

  claim rotation.cutovers[earlier].ballot.contests[index].lines[0]
    != rotation.cutovers[later].ballot.contests[index].lines[0]
}

// A run counts for the same number and whole ballot, and for nothing else on its date.
pub fn a_run_counts_for_just_its_ballot(edit progress: Progress, cutover: BallotCutover) {
  claim every other: BallotCutover {
    if other.date == cutover.date {
      progress.has(other) == (other.open_day == cutover.open_day and other.ballot == cutover.ballot)
    }
  }

  claim every other: Cutover {
    if other.date == cutover.date { not progress.has(other) }
  }

  progress.add(cutover)
}
