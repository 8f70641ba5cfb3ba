// Logs or saves each run as it ends, and keeps track of the saves that failed.

import rotation { BallotRun }
import ./saving { save_progress }

pub fn record(run: BallotRun) {
  // A report that failed would stop every handler.
  claim succeeds

  match run.outcome {
    :succeeded => {
      save_progress(run) catch e {
        Log.line("couldn't save the progress of {run.handler} for {run.cutover.date}: {e}")
        Unsaved.add(run.handler)
        return
      }

      // The progress has every day so far, so this makes up for any save that failed.
      Unsaved.remove(run.handler)
    }
    :failed(reason) => Log.line("{run.handler} failed for {run.cutover.date}: {reason}")
    :panicked => Log.line("{run.handler} panicked for {run.cutover.date}")
  }
}

// Fails if any handler's last save failed.
pub fn check_saves() {
  unsaved = Unsaved.handlers()
  if not unsaved.is_empty() { fail UnsavedProgress { handlers: unsaved } }
}

// The handlers whose latest save failed.
shared port Unsaved = HandlerNames { add, remove, handlers }

default Unsaved = HandlerNames {}

type HandlerNames { names: Set<Text> = Set() }

fn HandlerNames.add(edit self, name: Str) { @names.add(name) }

fn HandlerNames.remove(edit self, name: Str) { @names.swap_remove(name) }

fn HandlerNames.handlers(self) -> List<Text> { @names.keys().sorted() }

data UnsavedProgress { handlers: List<Text> }

UnsavedProgress is Shown {
  fn text(self) -> Text {
    "the last save failed for {@handlers.join(" and ")}, so the next start will repeat some runs"
  }
}
