// Replays five days of early voting from 2024, with a closed day and a change of the clocks. Those
// cutovers have passed, so the handlers catch up at once. A second run finds nothing left to do,
// until the folder rotation-demo is removed.

import io
import rotation { Calendar, Cutover, Handler, Progress, Rotation, Run }
import tasks
import time { Date }
import tzdata

const folder: Path = "rotation-demo"
const closed_pipe_code = 141

fn main() {
  calendar = Calendar {
    first: Date { year: 2024, month: 10, day: 31 },
    last: Date { year: 2024, month: 11, day: 4 },
    closed: [Date { year: 2024, month: 11, day: 2 }],
  }

  zone = tzdata.load("America/Chicago") else panic("tzdata has Chicago")
  mayor = Rotation.new(["Alvarez", "Brooks", "Chen"], calendar, zone)

  saturday_noon = time.parse("2024-11-02T12:00:00-05:00") else panic("that's a valid time")
  Console.print("In force on Saturday: {mayor.order_at(saturday_noon).join(", ")}")
  for cutover in mayor.cutovers_after(saturday_noon) {
    Console.print("From {zone.format("%a %H:%M %Z", cutover.at)}: {cutover.order.join(", ")}")
  }

  io.make_folders("{folder}/progress")
  mayor.run_handlers(
    () => [Handler.new("preview", write_preview), Handler.new("log", log_order)],
    record,
    load_progress(),
  )
}

fn write_preview(cutover: Cutover) {
  io.save("{folder}/preview.txt", "Ballot for {cutover.date}\n{cutover.order.join("\n")}\n")
}

// Console.print can't fail, so a line that it lost would count as logged, and never be retried.
fn log_order(cutover: Cutover) {
  line = "Day {cutover.open_day}, {cutover.date}: {cutover.order.join(", ")}\n"

  // No retry can reopen a pipe whose reader has gone, as after `| head`.
  io.write_stdout(line) catch io.Error { reason: :closed, .. } { tasks.quit(closed_pipe_code) }
}

// Each handler has a file of its own, since their runs can end at the same time.
fn record(run: Run) {
  match run.outcome {
    :succeeded => io.save("{folder}/progress/{run.handler}", "{run.progress}")
    :failed(reason) => Log.line("{run.handler} failed for {run.cutover.date}: {reason}")
    :panicked => Log.line("{run.handler} panicked for {run.cutover.date}")
  }
}

data DamagedProgress { handler: Text }

DamagedProgress is Shown {
  fn text(self) -> Text {
    "the saved progress of {@handler} can't be read: remove it to run from the first day"
  }
}

fn load_progress() -> Map<Text, Progress> {
  var saved = Map<Text, Progress>()
  for handler in ["preview", "log"] {
    text = io.read("{folder}/progress/{handler}") catch io.Error { reason: :missing, .. } {
      continue
    }

    saved[handler] = Progress.parse(text) else fail DamagedProgress { handler }
  }

  saved
}
