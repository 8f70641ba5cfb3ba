// Rotates a whole ballot as one, by the rules for a single contest.
//
// The type's claims and its short methods mirror Rotation's. The two can't be one generic type,
// since older programs name a Cutover's `order` and write `Rotation is Audited { … }`, and an
// importer can't call the methods of the Schedule trait.

part of rotation

// The start of an open day, as in Cutover, with that day's whole ballot.
pub data BallotCutover { open_day: Int, date: Date, at: Moment, ballot: Ballot }

// A whole ballot's schedule. As with a Rotation, all of it is worked out at the start.
pub type BallotRotation {
  pub readonly contests: List<Contest>,
  pub readonly calendar: Calendar,
  pub readonly zone: Zone,
  pub readonly cutovers: List<BallotCutover>,
}
  claim is_valid_ballot(@contests)
  claim @cutovers.size > 0

  // Each open day has one cutover, and no other day has any.
  claim @cutovers.map(cutover => cutover.date) == @calendar.open_days()

  // The k-th has every contest rotated by k − 1, so no ballot mixes two days' orders.
  claim every index, cutover in @cutovers {
    cutover.open_day == index + 1 and is_rotated_ballot(cutover.ballot, @contests, index)
  }

  claim every cutover in @cutovers { is_first_instant(cutover.at, cutover.date, @zone) }
  claim every cutover in @cutovers { 1 <= cutover.date.year <= 9998 }

  // They're in order, and no two share an instant, so each ballot is in force for a while.
  claim every later in 0..@cutovers.size {
    every earlier in 0..later {
      @cutovers[earlier].at < @cutovers[later].at
        and @cutovers[earlier].date < @cutovers[later].date
    }
  }

// A wrong contest is a BallotProblem, and a wrong calendar is the Problem that it is for a
// Rotation.
pub fn BallotRotation.new(
  take contests: List<Contest>,
  take calendar: Calendar,
  take zone: Zone,
) -> BallotRotation fails BallotProblem | Problem {
  claim if succeeds {
    result.contests == old contests
      and result.calendar == old calendar
      and identical(result.zone, old zone)
  }

  claim succeeds == (is_valid_ballot(old contests) and is_valid_calendar(old calendar, old zone))
  claim if fails BallotProblem(problem) { is_first_problem(problem, old contests) }
  claim if fails Problem(problem) {
    is_valid_ballot(old contests) and is_first_calendar_problem(problem, old calendar, old zone)
  }

  // A refusal builds no day's ballot, so it's prompt however large that is.
  claim if fails { Contest.rotated_by never called }

  check_contests(contests)

  (dates, starts) = checked_open_days(calendar, zone)
  var cutovers = List<BallotCutover>()
  for index, date in dates {
    at = starts[index]
    ballot = rotated_ballot(contests, index)
    cutovers.push(BallotCutover { open_day: index + 1, date, at, ballot })
  }

  BallotRotation { contests, calendar, zone, cutovers }
}

// Returns the ballot in force: the latest open day's, or the first one's before voting begins.
pub fn BallotRotation.ballot_at(self, moment: Moment) -> Ballot {
  claim is_rotated_ballot(result, @contests, max(0, @cutovers.count(each => each.at <= moment) - 1))

  @cutovers[max(0, @count_until(moment) - 1)].ballot
}

// Returns the last cutover at or before `moment`, or none if voting hasn't begun by then.
pub fn BallotRotation.latest_cutover(self, moment: Moment) -> BallotCutover? {
  claim result == @cutovers.filter(cutover => cutover.at <= moment).last()

  try @cutovers[..@count_until(moment)].last()
}

// Returns the cutovers that are still to come at `moment`, earliest first.
pub fn BallotRotation.cutovers_after(self, moment: Moment) -> [BallotCutover] {
  claim result == @cutovers.filter(cutover => cutover.at > moment)

  @cutovers[@count_until(moment)..]
}
