// Stops a handler 1 s into an action that takes 7 s and can't be cut off, and then starts it again.

import rotation { BallotHandler, Stopped }
import tasks
import ../../demo/saving { load_progress, make_progress_folder }
import ./readme_examples { past_election, record, write_preview }

fn shielded() -> List<BallotHandler> {
  [BallotHandler.new("preview", _ => { _ = tasks.uncanceled(30s, () => tasks.sleep(7s)) })]
}

fn prompt() -> List<BallotHandler> { [BallotHandler.new("preview", write_preview)] }

fn main() {
  election = past_election()
  make_progress_folder()
  tasks.limit_waits(1s, () => election.run_handlers(shielded, record)) catch Stopped {} {
    election.run_handlers(prompt, record, load_progress(prompt))
  }
}
