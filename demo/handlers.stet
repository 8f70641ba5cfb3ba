// What the office does at each cutover.

import io
import rotation { Ballot, BallotCutover, BallotHandler }
import tasks
import ./saving { folder }

const closed_pipe_code = 141

// To add a handler, list it here. Its progress is then saved and loaded under its name.
pub fn office_handlers() -> List<BallotHandler> {
  [BallotHandler.new("preview", write_preview), BallotHandler.new("log", log_ballot)]
}

fn write_preview(cutover: BallotCutover) {
  var preview = "Ballot for {cutover.date}\n"
  for contest in cutover.ballot.contests {
    preview.add("\n{contest.title}\n")
    for line in contest.lines { preview.add("  {line}\n") }
  }

  io.save("{folder}/preview.txt", preview)
}

// Console.print can't fail, so a line that it lost would count as logged, and never be retried.
pub fn log_ballot(cutover: BallotCutover) {
  line = "Day {cutover.open_day}, {cutover.date}: {summary(cutover.ballot)}\n"

  // No retry can reopen a pipe whose reader has gone, as after `| head`.
  io.write_stdout(line) catch io.Error { reason: :closed, .. } { tasks.quit(closed_pipe_code) }
}

pub fn summary(ballot: Ballot) -> Text {
  ballot.contests.map(contest => "{contest.title} ({contest.lines.join(", ")})").join(", ")
}
