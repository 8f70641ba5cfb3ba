import clock { FakeClock }
import rotation {
  Cutover, Handler, Outcome, Problem, Progress, RepeatedHandler, Rotation, Run, Stopped,
}
import sim
import tasks
import ../samples { abc, moment, progress_of }

// The test's record of the handlers' calls and the reports.
shared port Office = Logbook { call, note, calls, runs }

data Call { handler: Text, order: Text, at: Moment }

type Logbook { all_calls: List<Call> = [], all_runs: List<Run> = [] }

// Returns how many times this handler has been called, counting this call.
fn Logbook.call(edit self, handler: Str, cutover: Cutover, at: Moment) -> Int {
  @all_calls.push(Call { handler, order: cutover.order.join(""), at })
  @all_calls.count(call => call.handler == handler)
}

fn Logbook.note(edit self, run: Run) { @all_runs.push(run) }

fn Logbook.calls(self, handler: Str) -> List<(Text, Moment)> {
  @all_calls.filter(call => call.handler == handler).map(call => (call.order, call.at))
}

fn Logbook.runs(self) -> List<Run> { @all_runs }

with Office = Logbook {}, Clock = FakeClock { ms: moment("2027-11-05T17:00:00Z").ms() }

const saturday = moment("2027-11-06T00:00:00-05:00")
const sunday = moment("2027-11-07T00:00:00-05:00")
const tuesday = moment("2027-11-09T00:00:00-06:00")

// The clocks fall back on Sunday, and Monday is closed.
fn election() -> Rotation {
  abc("America/Chicago", "2027-11-06", "2027-11-09", ["2027-11-08"])
}

data Down {}

Down is Shown {
  fn text(self) -> Text { "the site is down" }
}

// A handler whose first `failures` calls fail.
fn flaky(name: Str, failures: Int = 0) -> Handler {
  Handler.new(name, cutover => {
    if Office.call(name, cutover, Clock.now()) <= failures { fail Down {} }
  })
}

// A handler that ignores how its wait ends.
fn slow(time: Duration) -> Handler {
  Handler.new("slow", cutover => {
    _ = Office.call("slow", cutover, Clock.now())
    _ = tasks.sleep(time)
  })
}

fn orders(handler: Str) -> List<Text> { Office.calls(handler).map(call => call.0) }

fn reports() -> List<Text> {
  Office.runs().map(run => "{run.handler} {run.cutover.date} #{run.attempt} {run.outcome}")
}

test "each handler runs at the midnight that starts each open day" {
  election().run_handlers(() => [flaky("previews"), flaky("sites")], Office.note)
  expect Office.calls(each("previews", "sites"))
    == [("ABC", saturday), ("BCA", sunday), ("CAB", tuesday)]
}

test "a late start catches up in date order" {
  Clock.ms = (sunday + 5h).ms()
  election().run_handlers(() => [flaky("sites")], Office.note)
  expect Office.calls("sites") == [("ABC", sunday + 5h), ("BCA", sunday + 5h), ("CAB", tuesday)]
}

test "a failed run is reported and retried, after a delay that doubles" {
  election().run_handlers(() => [flaky("sites", 2)], Office.note)
  expect Office.calls("sites")[..3]
    == [("ABC", saturday), ("ABC", saturday + 1s), ("ABC", saturday + 3s)]
  expect reports() == [
    "sites 2027-11-06 #1 failed: the site is down",
    "sites 2027-11-06 #2 failed: the site is down",
    "sites 2027-11-06 #3 succeeded",
    "sites 2027-11-07 #1 succeeded",
    "sites 2027-11-09 #1 succeeded",
  ]
}

test "a report's progress has each success so far, and no run that failed" {
  election().run_handlers(() => [flaky("sites", 1)], Office.note)
  expect Office.runs().map(run => run.progress)
    == List.filled_by(4, days => progress_of(election().cutovers[..days]))
}

test "a handler that fails past the next cutover holds up only itself" {
  election().run_handlers(() => [flaky("sites", 1500), flaky("previews")], Office.note)
  expect orders("sites") == List<Text>.filled(1501, "ABC") + ["BCA", "CAB"]
  expect sunday < Office.calls("sites")[1500].1 < sunday + 1h
  expect Office.calls("previews") == [("ABC", saturday), ("BCA", sunday), ("CAB", tuesday)]
}

test "a slow handler holds up only itself" {
  election().run_handlers(() => [slow(30h), flaky("previews")], Office.note)
  expect Office.calls("slow") == [("ABC", saturday), ("BCA", saturday + 30h), ("CAB", tuesday)]
  expect Office.calls("previews") == [("ABC", saturday), ("BCA", sunday), ("CAB", tuesday)]
}

test "a panic is retried like a failure" {
  sim.allow_panics(1)
  election().run_handlers(
    () => [
      Handler.new("log", cutover => if Office.call("log", cutover, Clock.now()) == 1 {
        panic("a bug")
      }),
    ],
    Office.note,
  )

  expect orders("log") == ["ABC", "ABC", "BCA", "CAB"]
  expect reports()[0] == "log 2027-11-06 #1 panicked"
}

test "each panic in a long series is reported, and none stops another handler" {
  sim.allow_panics(1_000)
  election().run_handlers(
    () => [
      Handler.new("log", cutover => if Office.call("log", cutover, Clock.now()) <= 1_000 {
        panic("a bug")
      }),
      flaky("sites"),
    ],
    Office.note,
  )

  expect Office.runs().filter(run => run.handler == "log").map(run => run.outcome)
    == List<Outcome>.filled(1_000, :panicked) + List<Outcome>.filled(3, :succeeded)
  expect Office.calls("sites") == [("ABC", saturday), ("BCA", sunday), ("CAB", tuesday)]
}

// The README asks for such a limit, so reaching it mustn't be mistaken for a stop.
test "a run that reaches a time limit of its own is retried" {
  election().run_handlers(
    () => [
      Handler.new("sites", cutover => {
        hang = if Office.call("sites", cutover, Clock.now()) == 1 { 1h } else { 1s }
        :woke = tasks.limit_waits(5s, () => tasks.sleep(hang)) else fail Down {}
      }),
    ],
    Office.note,
  )

  expect orders("sites") == ["ABC", "ABC", "BCA", "CAB"]
}

// This is the README's example. The work returns normally when its wait is cut short.
test "an action that's cut short by its own limit is reported and retried" {
  election().run_handlers(
    () => [
      Handler.new("sites", cutover => {
        hang = if Office.call("sites", cutover, Clock.now()) == 1 { forever } else { 1s }
        :whole(_) = tasks.within(30s, () => tasks.sleep(hang)) else fail NoAnswer {}
      }),
    ],
    Office.note,
  )

  expect Office.calls("sites")[..2] == [("ABC", saturday), ("ABC", saturday + 31s)]
  expect Office.runs().map(run => run.outcome is :succeeded) == [false, true, true, true]
}

test "a handler's name and its failure are reported as they are" {
  name = each("", " Sites ", "Añasco/".repeat(500))
  problem = Problem.repeated_candidate("Núñez\n".repeat(500))
  election().run_handlers(
    () => [
      Handler.new(name, cutover => if Office.call(name, cutover, Clock.now()) == 1 {
        fail problem
      }),
    ],
    Office.note,
  )

  expect reports()[0] == "{name} 2027-11-06 #1 failed: {problem}"
}

test "a clock that's set back or forward neither repeats a run nor skips one" {
  Clock.jump_after(saturday + 1m - Clock.now(), each(-2h, 100h))
  election().run_handlers(() => [flaky("sites")], Office.note)
  expect orders("sites") == ["ABC", "BCA", "CAB"]
  expect Office.calls("sites")[1].1 >= sunday
}

test "after the clock jumps past midnight, the run is at most a minute late" {
  Clock.jump_after(90s, 12h)
  jumped_to = Clock.now() + 90s + 12h
  election().run_handlers(() => [flaky("sites")], Office.note)
  expect jumped_to <= Office.calls("sites")[0].1 <= jumped_to + 1m
}

test "a retry waits for midnight again if the clock is set back" {
  Clock.jump_after(saturday + 500ms - Clock.now(), -2h)
  election().run_handlers(() => [flaky("sites", 1)], Office.note)
  expect Office.calls("sites")[..2] == [("ABC", saturday), ("ABC", saturday)]
}

test "a stop while waiting for midnight or for a retry is a failure" {
  failures = each(0, 1000)
  expect tasks.limit_waits(
    13h,
    () => election().run_handlers(() => [flaky("sites", failures)], Office.note),
  ) fails Stopped {}

  expect orders("sites").all(order => order == "ABC")
}

test "a run that's cut short isn't reported as a success" {
  expect tasks.limit_waits(
    13h,
    () => election().run_handlers(() => [slow(2h)], Office.note),
  ) fails Stopped {}

  expect reports().is_empty()
}

test "no handler runs in a task that's already been stopped" {
  Clock.ms = tuesday.ms()
  expect tasks.limit_waits(1s, () => {
    _ = tasks.sleep(2s)
    election().run_handlers(() => [flaky("sites")], Office.note)
  }) fails Stopped {}

  expect orders("sites").is_empty()
}

// Like a save to a file, it takes time, and fails if that's cut short.
fn note_after(time: Duration, run: Run) {
  :woke = tasks.sleep(time) else fail Down {}
  Office.note(run)
}

test "a stop lets a report finish, and isn't mistaken for its failure" {
  expect tasks.limit_waits(
    saturday + 1s - Clock.now(),
    () => election().run_handlers(() => [flaky("sites")], run => note_after(2s, run)),
  ) fails Stopped {}

  expect reports() == ["sites 2027-11-06 #1 succeeded"]
}

test "a report can take any time, but holds up a stop for only 5 s" {
  stop = saturday + 1h
  expect tasks.limit_waits(
    stop - Clock.now(),
    () => election().run_handlers(() => [flaky("sites")], run => note_after(2h, run)),
  ) fails Down {}

  expect Clock.now() == stop + 5s
}

test "a report's own time limit still applies" {
  expect election().run_handlers(
    () => [flaky("sites")],
    run => tasks.limit_waits(1s, () => note_after(2s, run)),
  ) fails Down {}

  expect Clock.now() == saturday + 1s
}

test "a report that fails stops the handlers" {
  expect election().run_handlers(() => [slow(30h), flaky("sites")], _ => fail Down {}) fails Down {}
  expect orders(each("slow", "sites")) == ["ABC"]
}

test "a report that fails stops them even if its run failed too" {
  expect election().run_handlers(
    () => [flaky("sites", 1)],
    run => {
      if run.outcome is not :succeeded { fail Down {} }
    },
  ) fails Down {}

  expect orders("sites") == ["ABC"]
}

test "after a restart, each handler carries on from its own saved progress" {
  Clock.ms = (sunday + 5h).ms()
  saved: Map<Text, Progress> = Map.of_pairs([
    ("previews", progress_of(election().cutovers[..2])),
    ("sites", progress_of(election().cutovers[..1])),
  ])

  election()
    .run_handlers(() => [flaky("previews"), flaky("sites"), flaky("new")], Office.note, saved)
  expect orders("previews") == ["CAB"]
  expect orders("sites") == ["BCA", "CAB"]
  expect orders("new") == ["ABC", "BCA", "CAB"]
}

test "if a day is closed after its cutover, its order goes to the next open day" {
  Clock.ms = (sunday + 5h).ms()
  snowed_in = abc("America/Chicago", "2027-11-06", "2027-11-09", ["2027-11-07", "2027-11-08"])
  snowed_in.run_handlers(() => [flaky("sites")], Office.note, Map.of_pairs([
    ("sites", progress_of(election().cutovers[..2])),
  ]))
  expect Office.calls("sites") == [("BCA", tuesday)]
}

test "two handlers can't share a name" {
  expect election().run_handlers(
    () => [flaky("log"), flaky("sites"), flaky("log")],
    Office.note,
  ) fails RepeatedHandler { name: "log" }

  expect reports().is_empty()
}
