// What happens when an office renames a handler, withdraws a candidate or changes its zone during
// an election. The calls' times are Chicago's.

import clock { FakeClock }
import rotation { BallotRotation, Contest, RefusedBallotProgress }
import ../samples { day, just_mayor, local, moment, whole_ballot, zone_named }
import ./office { Office, Records, timed_orders }
import ./starts { refusal, run_through, start }

with Office = Records {}, Clock = FakeClock.new()

const sunday_noon = local("11-01T12:00:00")

test "a renamed handler runs again from the first day" {
  run_through("11-01", just_mayor(), ["sites"])
  expect Office.saved()["sites"].latest_day() == day("2026-11-01")
  expect start(just_mayor(), sunday_noon, forever, ["Sites"]) == [
    "11-01 12:00:00 for 29 #1 Mayor: A B C",
    "11-01 12:00:00 for 30 #2 Mayor: B C A",
    "11-01 12:00:00 for 1 #3 Mayor: C A B",
    "11-02 00:00:00 for 2 #4 Mayor: A B C",
  ]
}

fn mayor_of(base_order: List<Text>) -> BallotRotation {
  whole_ballot([Contest { title: "Mayor", base_order }])
}

test "withdrawing a candidate changes the past days' orders too" {
  run_through("11-01", mayor_of(["A", "B", "C", "D"]), ["sites"])
  withdrawn = mayor_of(["B", "C", "D"])
  expect refusal(withdrawn, sunday_noon, ["sites"]) == RefusedBallotProgress {
    handler: "sites",
    run_again_from: day("2026-10-29"),
    reason: :schedule_differs,
    titles: ["Mayor"],
  }

  Office.cut_back("sites", day("2026-10-29"))
  expect start(withdrawn, sunday_noon, forever, ["sites"]) == [
    "11-01 12:00:00 for 29 #1 Mayor: B C D",
    "11-01 12:00:00 for 30 #2 Mayor: C D B",
    "11-01 12:00:00 for 1 #3 Mayor: D B C",
    "11-02 00:00:00 for 2 #4 Mayor: B C D",
  ]
}

fn moved_to(zone_name: Str) -> BallotRotation {
  chicago = just_mayor()
  BallotRotation.new(chicago.contests, chicago.calendar, zone_named(zone_name))
}

test "a new zone is only refused if the latest saved day hasn't begun there" {
  run_through("10-30", just_mayor(), ["sites"])
  now = moment("2026-10-30T05:30:00Z")
  expect refusal(moved_to("America/Denver"), now, ["sites"]) == RefusedBallotProgress {
    handler: "sites",
    run_again_from: day("2026-10-29"),
    reason: :ahead_of_clock,
    titles: [],
  }

  _ = start(moved_to("America/New_York"), now, forever, ["sites"])
  expect timed_orders("sites")
    == [("CAB", moment("2026-11-01T04:00:00Z")), ("ABC", moment("2026-11-02T05:00:00Z"))]
}
