// Runs a handler for 2,025 years of open days, and restarts it from the text of its progress. That
// would take hours if a run, a save or the check at the start took quadratic time.

import rotation { Calendar, Handler, Progress, Rotation, Run }
import time { Date }
import zone { Zone }

shared port Office = Records { call, note, saved, count }

default Office = Records {}

type Records { text: Text = "", runs: Int = 0 }

const last_day = Date { year: 2025, month: 12, day: 31 }

fn Records.call(edit self) { @runs += 1 }

fn Records.note(edit self, run: Run) {
  if run.cutover.date == last_day { @text = "{run.progress}" }
}

fn Records.saved(self) -> Text { @text }

fn Records.count(self) -> Int { @runs }

fn main() {
  calendar = Calendar { first: Date { year: 1, month: 1, day: 1 }, last: last_day }
  rotation = Rotation.new(["A", "B", "C"], calendar, Zone.new_utc())
  rotation.run_handlers(() => [Handler.new("log", _ => Office.call())], Office.note)

  progress = Progress.parse(Office.saved()) else panic("the progress didn't read back")
  saved: Map<Text, Progress> = Map.of_pairs([("log", progress)])
  rotation.run_handlers(() => [Handler.new("log", _ => Office.call())], Office.note, saved)
  if Office.count() != 739_616 {
    panic("there were {Office.count()} runs, and not one each day")
  }
}
