// Shorthands that the other tests share.

import time
import tzdata
import zone { Zone }
import ./rotation { Ballot, BallotRotation, Calendar, Contest, DayStart, Progress, Rotation }

pub fn day(text: Str) -> time.Date { time.Date.parse(text) else panic("not a date: {text}") }

pub fn moment(text: Str) -> Moment { time.parse(text) else panic("not a time: {text}") }

// A time in Chicago in the fall of 2026, such as "11-01T12:00:00". In the hour that's repeated on
// November 1, it's the first.
pub fn local(time: Str) -> Moment {
  moment("2026-{time}{if time < "11-01T02" { "-05:00" } else { "-06:00" }}")
}

pub fn zone_named(name: Str) -> Zone { tzdata.load(name) else panic("not a zone: {name}") }

// Rotates A, B and C.
pub fn abc(zone_name: Str, first: Str, last: Str, closed: [Str] = []) -> Rotation {
  calendar = Calendar { first: day(first), last: day(last), closed: closed.map(day) }
  Rotation.new(["A", "B", "C"], calendar, zone_named(zone_name))
}

// The progress of a handler that has succeeded for just these.
pub fn progress_of(cutovers: [any DayStart]) -> Progress {
  var progress = Progress.new()
  for cutover in cutovers { progress.add(cutover) }
  progress
}

pub fn mayor() -> Contest {
  Contest { title: "Mayor", base_order: ["A", "B", "C"], fixed_lines: ["Write-in"] }
}

pub fn council() -> Contest {
  Contest { title: "Council", base_order: ["D", "E"], fixed_lines: ["Write-in", "Write-in"] }
}

pub fn measure() -> Contest { Contest { title: "Measure 1", fixed_lines: ["Yes", "No"] } }

pub fn three_contests() -> List<Contest> { [mayor(), council(), measure()] }

pub fn ballot_text(ballot: Ballot) -> Text {
  ballot.contests.map(contest => "{contest.title}: {contest.lines.join(" ")}").join("; ")
}

// From October 29 to November 2, 2026, when the clocks fall back on November 1.
pub fn whole_ballot(
  contests: List<Contest> = three_contests(),
  closed: [Str] = ["2026-10-31"],
) -> BallotRotation {
  calendar = Calendar { first: day("2026-10-29"), last: day("2026-11-02"), closed: closed.map(day) }
  BallotRotation.new(contests, calendar, zone_named("America/Chicago"))
}

// The same days, with only the mayor's A, B and C on the ballot.
pub fn just_mayor() -> BallotRotation { whole_ballot([Contest { ..mayor(), fixed_lines: [] }]) }

// The same days and names, as a rotation of one contest.
pub fn one_contest() -> Rotation {
  abc("America/Chicago", "2026-10-29", "2026-11-02", ["2026-10-31"])
}
