// Rotates a whole ballot over five days of early voting from 2024, with a closed day and a change
// of the clocks. Those cutovers have passed, so the handlers catch up at once. A second run finds
// nothing left to do, until the folder rotation-demo is removed.

import rotation { BallotRotation, Calendar, Contest }
import time { Date }
import tzdata
import ./handlers { office_handlers, summary }
import ./report { check_saves, record }
import ./saving { load_progress, make_progress_folder }

fn main() {
  election = new_election()
  print_samples(election)

  make_progress_folder()
  election.run_handlers(office_handlers, record, load_progress(office_handlers))
  check_saves()
}

fn new_election() -> BallotRotation {
  calendar = Calendar {
    first: Date { year: 2024, month: 10, day: 31 },
    last: Date { year: 2024, month: 11, day: 4 },
    closed: [Date { year: 2024, month: 11, day: 2 }],
  }

  // One of these may have a mistyped year.
  for date in calendar.closures_outside_period() {
    Log.line("warning: the closure {date} is outside the voting period, so it closes nothing")
  }

  zone = tzdata.load("America/Chicago") else panic("tzdata has Chicago")
  contests: List<Contest> = [
    Contest {
      title: "Mayor",
      base_order: ["Alvarez", "Brooks", "Chen"],
      fixed_lines: ["Write-in"],
    },
    Contest { title: "Council", base_order: ["Diaz", "Evans"] },
    Contest { title: "Measure 1", fixed_lines: ["Yes", "No"] },
  ]

  BallotRotation.new(contests, calendar, zone)
}

// Shows how to ask for the ballot in force, a voter's part of it and the ballots to come.
fn print_samples(election: BallotRotation) {
  saturday_noon = time.parse("2024-11-02T12:00:00-05:00") else panic("that's a valid time")
  ballot = election.ballot_at(saturday_noon)
  Console.print("In force on Saturday: {summary(ballot)}")
  Console.print("Outside the council district: {summary(ballot.only(["Mayor", "Measure 1"]))}")
  for cutover in election.cutovers_after(saturday_noon) {
    when = election.zone.format("%a %H:%M %Z", cutover.at)
    Console.print("From {when}: {summary(cutover.ballot)}")
  }
}
