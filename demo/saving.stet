// Saves and loads the handlers' progress.

import io
import rotation { BallotHandler, BallotRun, Progress }
import runs
import tasks

pub const folder: Path = "rotation-demo"

pub fn make_progress_folder() { io.make_folders("{folder}/progress") }

// Each handler has a file of its own, since their runs can end at the same time.
pub fn save_progress(run: BallotRun) {
  file: Path = "{folder}/progress/{run.handler}"

  // A report has until 5 s after a stop, and the action may have used that up.
  if tasks.deadline_left() < 5s {
    tasks.uncanceled(5s, () => io.save(file, "{run.progress}"))
  } else {
    io.save(file, "{run.progress}")
  }
}

// Takes the same function as `run_handlers`, so that no handler can be left out.
pub fn load_progress(handlers: scope fn() -> List<BallotHandler>) -> Map<Text, Progress> {
  // Handlers can only be made inside a call such as `run_handlers` or `runs.keeping`.
  names = runs.keeping(() => handlers().map(handler => handler.name))

  var saved = Map<Text, Progress>()
  for name in names {
    text = io.read("{folder}/progress/{name}") catch io.Error { reason: :missing, .. } { continue }
    saved[name] = Progress.parse(text) else fail DamagedProgress { handler: name }
  }

  saved
}

pub data DamagedProgress { handler: Text }

DamagedProgress is Shown {
  fn text(self) -> Text {
    "the saved progress of {@handler} can't be read: remove it to run from the first day"
  }
}
