// The examples that README.md quotes, with an election and two actions for them to use.

import io
import rotation {
  BallotCutover, BallotHandler, BallotRotation, BallotRun, Calendar, Contest, RefusedBallotProgress,
}
import tasks
import time { Date }
import tzdata
import ../../demo/saving { folder, load_progress, make_progress_folder, save_progress }

pub fn past_election() -> BallotRotation {
  calendar = Calendar {
    first: Date { year: 2024, month: 10, day: 29 },
    last: Date { year: 2024, month: 11, day: 2 },
    closed: [Date { year: 2024, month: 10, day: 31 }],
  }

  zone = tzdata.load("America/Chicago") else panic("tzdata has Chicago")
  BallotRotation.new([Contest { title: "Mayor", base_order: ["A", "B", "C"] }], calendar, zone)
}

pub fn write_preview(cutover: BallotCutover) { io.write_stdout("preview {cutover.date}\n") }

fn notify_sites(cutover: BallotCutover) { io.write_stdout("sites {cutover.date}\n") }

fn handlers() -> List<BallotHandler> {
  [BallotHandler.new("preview", write_preview), BallotHandler.new("sites", notify_sites).at(6, 0)]
}

pub fn record(run: BallotRun) {
  if run.outcome is not :succeeded {
    Log.line("{run.handler} for {run.cutover.date}: {run.outcome}")
    return
  }

  save_progress(run) catch e {
    Log.line("couldn't save the progress of {run.handler} for {run.cutover.date}: {e}")
  }
}

pub fn run_office(election: BallotRotation) {
  make_progress_folder()
  election.run_handlers(handlers, record, load_progress(handlers))
}

// These two are only built, and not run.

pub fn handler_with_a_limit() -> BallotHandler {
  BallotHandler.new("sites", cutover => {
    :whole(_) = tasks.within(30s, () => notify_sites(cutover)) else fail NoAnswer {}
  })
}

pub fn run_or_cut_back(election: BallotRotation, is_approved: Bool) {
  var saved = load_progress(handlers)
  election.run_handlers(handlers, record, saved) catch RefusedBallotProgress(refusal) {
    // Someone has to say that the schedule and the clock are right, as with a flag.
    if is_approved {
      edit progress = saved[refusal.handler]
      progress.cut_back_before(refusal.run_again_from)
      io.save("{folder}/progress/{refusal.handler}", "{progress}")
    }

    fail refusal
  }
}
