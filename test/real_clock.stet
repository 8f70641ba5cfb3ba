// Waits for a midnight on the real clock and scheduler, which the tests only simulate. One handler
// panics, fails and then succeeds, while another is busy computing.

import rotation { Calendar, Handler, Rotation, Run }
import tasks
import time
import zone { Offset, Zone }

shared port Office = Logbook { call, note, all_calls, all_outcomes }

default Office = Logbook {}

type Logbook { calls: List<Moment> = [], outcomes: List<Text> = [] }

// Returns how many calls there have been, counting this one.
fn Logbook.call(edit self, at: Moment) -> Int {
  @calls.push(at)
  @calls.size
}

fn Logbook.note(edit self, run: Run) { @outcomes.push("{run.handler} {run.outcome}") }

fn Logbook.all_calls(self) -> List<Moment> { @calls }

fn Logbook.all_outcomes(self) -> List<Text> { @outcomes }

data Down {}

Down is Shown {
  fn text(self) -> Text { "down" }
}

// One open day, in a zone where it starts at `midnight`.
fn starting_at(midnight: Moment) -> Rotation {
  date = time.date(midnight)
  offset = Offset { seconds: (date.start_of_day() - midnight).seconds(), name: "TEST" }
  Rotation.new(["A", "B"], Calendar { first: date, last: date }, Zone.from_changes(offset, []))
}

fn main() {
  midnight = Moment.from_seconds(Clock.now().seconds() + 2)
  tasks.limit_waits(
    1m,
    () => starting_at(midnight).run_handlers(
      () => [
        Handler.new("busy", _ => while Office.all_outcomes().size < 3 and tasks.yield_now() {}),
        Handler.new("sites", _ => match Office.call(Clock.now()) {
          1 => panic("this panic is part of the test")
          2 => fail Down {}
          else => {}
        }),
      ],
      Office.note,
    ),
  )

  outcomes = Office.all_outcomes().join(", ")
  if outcomes != "sites panicked, sites failed: down, sites succeeded, busy succeeded" {
    panic("the runs ended as: {outcomes}")
  }

  calls = Office.all_calls()
  if calls[0] < midnight or calls[1] < calls[0] + 1s or calls[2] < calls[1] + 2s {
    panic("for a midnight at {midnight}, a run was early: {calls}")
  }
}
