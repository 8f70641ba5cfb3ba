// A whole ballot's schedule, by examples and against each of its contests alone.

import rotation {
  BallotProblem, BallotRotation, Calendar, Contest, ContestLines, Problem, Rotation,
}
import ../samples {
  ballot_text, day, just_mayor, local, mayor, measure, moment, whole_ballot, zone_named,
}

test "each cutover has the whole ballot for its day" {
  rest = "Write-in Write-in; Measure 1: Yes No"
  expect whole_ballot().cutovers.map(each => "{each.open_day} {each.at} {ballot_text(each.ballot)}")
    == [
      "1 2026-10-29T05:00:00.000Z Mayor: A B C Write-in; Council: D E {rest}",
      "2 2026-10-30T05:00:00.000Z Mayor: B C A Write-in; Council: E D {rest}",
      "3 2026-11-01T05:00:00.000Z Mayor: C A B Write-in; Council: D E {rest}",
      "4 2026-11-02T06:00:00.000Z Mayor: A B C Write-in; Council: E D {rest}",
    ]
}

fn day_in_force(at: Str) -> Int {
  rotation = whole_ballot()
  ballot = rotation.ballot_at(moment(at))
  rotation.cutovers.first_where(cutover => cutover.ballot == ballot)?.open_day else 0
}

test day_in_force {
  "2026-10-12T12:00:00-05:00" => 1
  "2026-10-31T12:00:00-05:00" => 2
  "2026-11-02T05:59:59.999Z"  => 3
  "2026-11-02T06:00:00Z"      => 4
  "2026-12-01T12:00:00-06:00" => 4
}

test "a ballot with no rotating names still has every cutover" {
  expect whole_ballot([measure()]).cutovers.map(cutover => ballot_text(cutover.ballot))
    == List<Text>.filled(4, "Measure 1: Yes No")
}

test "a title may be empty, and names that differ only by a space are different" {
  untitled = Contest { title: "", base_order: ["Chen", "Chen "] }
  ballot = whole_ballot([untitled] + just_mayor().contests).ballot_at(local("10-30T12:00:00"))
  expect ballot.only([""]).contests == [ContestLines { title: "", lines: ["Chen ", "Chen"] }]
}

fn in_samoa(contests: List<Contest>, first: Str, last: Str) -> BallotRotation {
  calendar = Calendar { first: day(first), last: day(last) }
  BallotRotation.new(contests, calendar, zone_named("Pacific/Apia"))
}

test "the calendar is checked last, as it is for one contest" {
  wrong: List<Contest> = [mayor(), Contest { title: "Judge" }, mayor()]
  expect in_samoa([], "2026-11-02", "2026-10-29") fails BallotProblem.no_contests
  expect in_samoa(wrong, "2026-11-02", "2026-10-29") fails BallotProblem.no_lines("Judge")
  expect in_samoa([mayor()], "2026-11-02", "2026-10-29") fails Problem.no_open_days
  expect in_samoa([measure()], "2011-12-29", "2011-12-31") fails Problem.date_skipped_by_zone(
    day("2011-12-30")
  )
  expect in_samoa([mayor()], "9998-12-31", "9999-01-01") fails Problem.year_out_of_range(
    day("9999-01-01")
  )
}

type Names = Int where 1 <= it <= 6
type Shapes = List<(Names, List<Text>)> where 1 <= it.size <= 5
type ClosedDay = Int where 3 <= it <= 9

// In St John's, the clocks fell back on November 7, 2010 from 00:01 into the day before.
test "at any time, each contest is as it would be alone" (shapes: Shapes, closed: List<ClosedDay>) {
  zone = zone_named("America/St_Johns")
  calendar = Calendar {
    first: day("2010-11-03"),
    last: day("2010-11-10"),
    closed: closed.map(date => day("2010-11-0{date}")),
  }

  contests = List.filled_by(shapes.size, index => Contest {
    title: "Contest {index}",
    base_order: List.filled_by(shapes[index].0, n => "Candidate {n}"),
    fixed_lines: shapes[index].1,
  })

  whole = BallotRotation.new(contests, calendar, zone)
  for index, contest in contests {
    alone = Rotation.new(contest.base_order, calendar, zone)
    for cutover in alone.cutovers {
      for now in [cutover.at - 1us, cutover.at, cutover.at + 30m, cutover.at + 36h] {
        shown = whole.ballot_at(now).contests[index]
        expect shown.title == contest.title
        expect shown.lines == alone.order_at(now) + contest.fixed_lines
        expect whole.latest_cutover(now)?.date == alone.latest_cutover(now)?.date
        expect whole.cutovers_after(now).map(each => (each.open_day, each.date, each.at))
          == alone.cutovers_after(now).map(each => (each.open_day, each.date, each.at))
      }
    }
  }
}
