// Rotates a whole ballot over five days of early voting from 2024, with a closed day and a change
// of the clocks. Those cutovers have passed, so the handlers catch up at once. A second run finds
// nothing left to do, until the folder rotation-demo is removed.

import io
import rotation {
  Ballot, BallotCutover, BallotHandler, BallotRotation, BallotRun, Calendar, Contest, Progress,
}
import tasks
import time { Date }
import tzdata

const folder: Path = "rotation-demo"
const closed_pipe_code = 141

fn main() {
  calendar = Calendar {
    first: Date { year: 2024, month: 10, day: 31 },
    last: Date { year: 2024, month: 11, day: 4 },
    closed: [Date { year: 2024, month: 11, day: 2 }],
  }

  // One of these may have a mistyped year.
  for date in calendar.closures_outside_period() {
    Log.line("warning: the closure {date} is outside the voting period, so it closes nothing")
  }

  zone = tzdata.load("America/Chicago") else panic("tzdata has Chicago")
  contests: List<Contest> = [
    Contest {
      title: "Mayor",
      base_order: ["Alvarez", "Brooks", "Chen"],
      fixed_lines: ["Write-in"],
    },
    Contest { title: "Council", base_order: ["Diaz", "Evans"] },
    Contest { title: "Measure 1", fixed_lines: ["Yes", "No"] },
  ]

  election = BallotRotation.new(contests, calendar, zone)

  saturday_noon = time.parse("2024-11-02T12:00:00-05:00") else panic("that's a valid time")
  ballot = election.ballot_at(saturday_noon)
  Console.print("In force on Saturday: {summary(ballot)}")
  Console.print("Outside the council district: {summary(ballot.only(["Mayor", "Measure 1"]))}")
  for cutover in election.cutovers_after(saturday_noon) {
    Console.print("From {zone.format("%a %H:%M %Z", cutover.at)}: {summary(cutover.ballot)}")
  }

  io.make_folders("{folder}/progress")
  election.run_handlers(
    () => [BallotHandler.new("preview", write_preview), BallotHandler.new("log", log_ballot)],
    record,
    load_progress(),
  )

  unsaved = Unsaved.handlers()
  if not unsaved.is_empty() { fail UnsavedProgress { handlers: unsaved } }
}

fn summary(ballot: Ballot) -> Text {
  ballot.contests.map(contest => "{contest.title} ({contest.lines.join(", ")})").join(", ")
}

fn write_preview(cutover: BallotCutover) {
  var preview = "Ballot for {cutover.date}\n"
  for contest in cutover.ballot.contests {
    preview.add("\n{contest.title}\n")
    for line in contest.lines { preview.add("  {line}\n") }
  }

  io.save("{folder}/preview.txt", preview)
}

// Console.print can't fail, so a line that it lost would count as logged, and never be retried.
fn log_ballot(cutover: BallotCutover) {
  line = "Day {cutover.open_day}, {cutover.date}: {summary(cutover.ballot)}\n"

  // No retry can reopen a pipe whose reader has gone, as after `| head`.
  io.write_stdout(line) catch io.Error { reason: :closed, .. } { tasks.quit(closed_pipe_code) }
}

fn record(run: BallotRun) {
  // A report that failed would stop every handler.
  claim succeeds

  match run.outcome {
    :succeeded => {
      save_progress(run) catch e {
        Log.line("couldn't save the progress of {run.handler} for {run.cutover.date}: {e}")
        Unsaved.add(run.handler)
        return
      }

      // The progress has every day so far, so this makes up for any save that failed.
      Unsaved.remove(run.handler)
    }
    :failed(reason) => Log.line("{run.handler} failed for {run.cutover.date}: {reason}")
    :panicked => Log.line("{run.handler} panicked for {run.cutover.date}")
  }
}

// Each handler has a file of its own, since their runs can end at the same time.
fn save_progress(run: BallotRun) {
  file: Path = "{folder}/progress/{run.handler}"

  // A report has until 5 s after a stop, and the action may have used that up.
  if tasks.deadline_left() < 5s {
    tasks.uncanceled(5s, () => io.save(file, "{run.progress}"))
  } else {
    io.save(file, "{run.progress}")
  }
}

// The handlers whose latest save failed.
shared port Unsaved = HandlerNames { add, remove, handlers }

default Unsaved = HandlerNames {}

type HandlerNames { names: Set<Text> = Set() }

fn HandlerNames.add(edit self, name: Str) { @names.add(name) }

fn HandlerNames.remove(edit self, name: Str) { @names.swap_remove(name) }

fn HandlerNames.handlers(self) -> List<Text> { @names.keys().sorted() }

data UnsavedProgress { handlers: List<Text> }

UnsavedProgress is Shown {
  fn text(self) -> Text {
    "the last save failed for {@handlers.join(" and ")}, so the next start will repeat some runs"
  }
}

data DamagedProgress { handler: Text }

DamagedProgress is Shown {
  fn text(self) -> Text {
    "the saved progress of {@handler} can't be read: remove it to run from the first day"
  }
}

fn load_progress() -> Map<Text, Progress> {
  var saved = Map<Text, Progress>()
  for handler in ["preview", "log"] {
    text = io.read("{folder}/progress/{handler}") catch io.Error { reason: :missing, .. } {
      continue
    }

    saved[handler] = Progress.parse(text) else fail DamagedProgress { handler }
  }

  saved
}
