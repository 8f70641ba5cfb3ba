// Large ballots with no end date have to be refused in under 2 s and 500 MB each.

import rotation { BallotProblem, BallotRotation, Calendar, Contest, Problem, Rotation }
import tasks
import time { Date }
import tzdata
import zone { Zone }

fn day(text: Str) -> Date { Date.parse(text) else panic("not a date: {text}") }

fn zone_named(name: Str) -> Zone { tzdata.load(name) else panic("not a zone: {name}") }

fn names(count: Size) -> List<Text> { List.filled_by(count, number => "Name {number}") }

fn hundred_contests() -> List<Contest> {
  List.filled_by(100, number => Contest {
    title: "Contest {number}",
    base_order: names(20),
    fixed_lines: ["Write-in"],
  })
}

fn expect_refusal(expected: Str, start: concurrent fn() fails BallotProblem | Problem) {
  limits = tasks.Limits { cpu: :total(2s), memory: 500_000_000 }
  began = Clock.monotonic()
  tasks.isolated(limits, start) catch e {
    Console.print("{e}, after {Clock.monotonic() - began}")
    if "{e}" != expected { panic("that should have been: {expected}") }
    return
  }

  panic("it was accepted, though {expected}")
}

fn expect_both_to_refuse(calendar: Calendar, zone_name: Str, problem: Problem) {
  expect_refusal("{problem}", () => {
    _ = BallotRotation.new(hundred_contests(), calendar, zone_named(zone_name))
  })

  expect_refusal("{problem}", () => {
    _ = Rotation.new(names(2_000), calendar, zone_named(zone_name))
  })
}

fn main() {
  endless = Calendar { first: day("2026-10-01"), last: day("9999-12-31") }
  expect_both_to_refuse(endless, "America/Chicago", :year_out_of_range(day("9999-01-01")))
  expect_both_to_refuse(
    Calendar { ..endless, closed: [day("9999-01-01")] },
    "America/Chicago",
    :year_out_of_range(day("9999-01-02")),
  )
  expect_both_to_refuse(
    Calendar { ..endless, first: day("2011-12-01") },
    "Pacific/Apia",
    :date_skipped_by_zone(day("2011-12-30")),
  )

  repeated = hundred_contests() + hundred_contests()[..1]
  expect_refusal("{BallotProblem.repeated_title("Contest 0")}", () => {
    _ = BallotRotation.new(repeated, endless, zone_named("America/Chicago"))
  })
}
