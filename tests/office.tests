// The office that the tests of handlers share. It records each action's calls and each report, and
// keeps the saved progress through a restart. A test gets a new one by `with Office = Records {}`.

import rotation {
  Ballot, BallotCutover, BallotHandler, BallotRun, ContestLines, Cutover, Handler, Progress, Run,
  RunFor,
}
import time { Date }

pub data Down {}

pub Down is Shown {
  fn text(self) -> Text { "the site is down" }
}

// The office records one contest's order as a ballot with only the mayor on it, so that the same
// records and helpers serve both kinds of rotation.
pub trait AnyCutover { as_ballot(self) -> BallotCutover }

pub Cutover is AnyCutover {
  fn as_ballot(self) -> BallotCutover {
    ballot = Ballot { contests: [ContestLines { title: "Mayor", lines: @order }] }
    BallotCutover { open_day: @open_day, date: @date, at: @at, ballot }
  }
}

pub BallotCutover is AnyCutover {
  fn as_ballot(self) -> BallotCutover { self }
}

// These are the two lines that README.md gives for code that takes either kind of run.
pub trait AnyRun { as_ballot_run(self) -> BallotRun }

pub Run is AnyRun {
  fn as_ballot_run(self) -> BallotRun {
    Run { handler, cutover, attempt, outcome, progress } = self
    BallotRun { handler, cutover: cutover.as_ballot(), attempt, outcome, progress }
  }
}

pub RunFor<C: AnyCutover> is AnyRun {
  fn as_ballot_run(self) -> BallotRun {
    RunFor { handler, cutover, attempt, outcome, progress } = self
    BallotRun { handler, cutover: cutover.as_ballot(), attempt, outcome, progress }
  }
}

pub data Call { cutover: BallotCutover, at: Moment }

pub shared port Office = Records {
  add_call,
  add_run,
  save,
  cut_back,
  clear_log,
  calls,
  tries,
  runs,
  has_no_log,
  saved,
}

// The log is the calls and the runs. All of it is kept by the handler's name.
pub data Records {
  call_log: Map<Text, List<Call>> = Map(),
  call_counts: Map<(Text, Int), Int> = Map(),
  run_log: Map<Text, List<BallotRun>> = Map(),
  saved_texts: Map<Text, Text> = Map(),
}

// Returns how many calls of this handler are in the log, counting this one.
pub fn Records.add_call(edit self, name: Str, call: Call) -> Int {
  @call_counts.increment((name, call.cutover.open_day))
  edit calls = @call_log.get_or_insert(name, [])
  calls.push(call)
  calls.size
}

pub fn Records.add_run(edit self, run: BallotRun) {
  @run_log.get_or_insert(run.handler, []).push(run)
}

pub fn Records.save(edit self, name: Str, text: Str) { @saved_texts[name] = text }

pub fn Records.cut_back(edit self, name: Str, before: Date) {
  var progress = copy @saved()[name]
  progress.cut_back_before(before)
  @save(name, "{progress}")
}

pub fn Records.clear_log(edit self) { self = Records { saved_texts: @saved_texts } }

pub fn Records.calls(self, name: Str) -> List<Call> { @call_log.get(name) else [] }

// Returns how many of this handler's calls were for this open day.
pub fn Records.tries(self, name: Str, open_day: Int) -> Int {
  @call_counts.get((name, open_day)) else 0
}

pub fn Records.runs(self, name: Str) -> List<BallotRun> { @run_log.get(name) else [] }

pub fn Records.has_no_log(self) -> Bool { @call_log.is_empty() and @run_log.is_empty() }

pub fn Records.saved(self) -> Map<Text, Progress> {
  Map.of(
    @saved_texts.entry_list(),
    entry => (entry.key, Progress.parse(entry.value) else panic("it's damaged")),
  )
}

// For an action to call. Returns how many calls of this handler are in the log, counting this one.
pub fn log_call(name: Str, cutover: any AnyCutover) -> Int {
  Office.add_call(name, Call { cutover: cutover.as_ballot(), at: Clock.now() })
}

// A report that logs each run, and saves the progress of one that succeeded.
pub fn record(given: any AnyRun) {
  run = given.as_ballot_run()
  Office.add_run(run)
  if run.outcome is :succeeded { Office.save(run.handler, "{run.progress}") }
}

// A handler that logs its calls, of which the first `failures` fail.
pub fn handler(name: Str, failures: Int = 0) -> Handler {
  Handler.new(name, cutover => if log_call(name, cutover) <= failures { fail Down {} })
}

pub fn ballot_handler(name: Str, failures: Int = 0) -> BallotHandler {
  BallotHandler.new(name, cutover => if log_call(name, cutover) <= failures { fail Down {} })
}

// Gives each of a handler's calls as the first contest's order, such as "BCA", and its time.
pub fn timed_orders(name: Str) -> List<(Text, Moment)> {
  Office.calls(name).map(call => (call.cutover.ballot.contests[0].lines.join(""), call.at))
}
