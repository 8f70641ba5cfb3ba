// Runs one contest's handlers, through failures, panics, stops and jumps of the clock.

import clock { FakeClock }
import rotation { Handler, Outcome, Problem, Progress, RepeatedHandler, Rotation, Run, Stopped }
import sim
import tasks
import ../samples { abc, moment, progress_of }
import ./office { Down, Office, Records, handler, log_call, record, timed_orders }

with Office = Records {}, Clock = FakeClock { ms: moment("2027-11-05T17:00:00Z").ms() }

const saturday = moment("2027-11-06T00:00:00-05:00")
const sunday = moment("2027-11-07T00:00:00-05:00")
const tuesday = moment("2027-11-09T00:00:00-06:00")

// The clocks fall back on Sunday, and Monday is closed.
fn saturday_to_tuesday() -> Rotation {
  abc("America/Chicago", "2027-11-06", "2027-11-09", ["2027-11-08"])
}

// A handler that ignores how its wait ends.
fn slow(time: Duration) -> Handler {
  Handler.new("slow", cutover => {
    _ = log_call("slow", cutover)
    _ = tasks.sleep(time)
  })
}

fn orders(name: Str) -> List<Text> { timed_orders(name).map(call => call.0) }

fn reports(name: Str) -> List<Text> {
  Office.runs(name).map(run => "{run.handler} {run.cutover.date} #{run.attempt} {run.outcome}")
}

test "each handler runs at the midnight that starts each open day" {
  saturday_to_tuesday().run_handlers(() => [handler("previews"), handler("sites")], record)
  expect timed_orders(each("previews", "sites"))
    == [("ABC", saturday), ("BCA", sunday), ("CAB", tuesday)]
}

test "a late start catches up in date order" {
  Clock.ms = (sunday + 5h).ms()
  saturday_to_tuesday().run_handlers(() => [handler("sites")], record)
  expect timed_orders("sites") == [("ABC", sunday + 5h), ("BCA", sunday + 5h), ("CAB", tuesday)]
}

test "a failed run is reported and retried, after a delay that doubles" {
  saturday_to_tuesday().run_handlers(() => [handler("sites", 2)], record)
  expect timed_orders("sites")[..3]
    == [("ABC", saturday), ("ABC", saturday + 1s), ("ABC", saturday + 3s)]
  expect reports("sites") == [
    "sites 2027-11-06 #1 failed: the site is down",
    "sites 2027-11-06 #2 failed: the site is down",
    "sites 2027-11-06 #3 succeeded",
    "sites 2027-11-07 #1 succeeded",
    "sites 2027-11-09 #1 succeeded",
  ]
}

test "a report's progress has each success so far, and no run that failed" {
  saturday_to_tuesday().run_handlers(() => [handler("sites", 1)], record)
  expect Office.runs("sites").map(run => run.progress)
    == List.filled_by(4, days => progress_of(saturday_to_tuesday().cutovers[..days]))
}

test "a handler that fails past the next cutover holds up only itself" {
  saturday_to_tuesday().run_handlers(() => [handler("sites", 1500), handler("previews")], record)
  expect orders("sites") == List<Text>.filled(1501, "ABC") + ["BCA", "CAB"]
  expect sunday < timed_orders("sites")[1500].1 < sunday + 1h
  expect timed_orders("previews") == [("ABC", saturday), ("BCA", sunday), ("CAB", tuesday)]
}

test "a slow handler holds up only itself" {
  saturday_to_tuesday().run_handlers(() => [slow(30h), handler("previews")], record)
  expect timed_orders("slow") == [("ABC", saturday), ("BCA", saturday + 30h), ("CAB", tuesday)]
  expect timed_orders("previews") == [("ABC", saturday), ("BCA", sunday), ("CAB", tuesday)]
}

test "a panic is retried like a failure" {
  sim.allow_panics(1)
  saturday_to_tuesday().run_handlers(
    () => [Handler.new("log", cutover => if log_call("log", cutover) == 1 { panic("a bug") })],
    record,
  )

  expect orders("log") == ["ABC", "ABC", "BCA", "CAB"]
  expect reports("log")[0] == "log 2027-11-06 #1 panicked"
}

test "each panic in a long series is reported, and none stops another handler" {
  sim.allow_panics(1_000)
  saturday_to_tuesday().run_handlers(
    () => [
      Handler.new("log", cutover => if log_call("log", cutover) <= 1_000 { panic("a bug") }),
      handler("sites"),
    ],
    record,
  )

  expect Office.runs("log").map(run => run.outcome)
    == List<Outcome>.filled(1_000, :panicked) + List<Outcome>.filled(3, :succeeded)
  expect timed_orders("sites") == [("ABC", saturday), ("BCA", sunday), ("CAB", tuesday)]
}

// The README asks for such a limit, so reaching it mustn't be mistaken for a stop.
test "a run that reaches a time limit of its own is retried" {
  saturday_to_tuesday().run_handlers(
    () => [
      Handler.new("sites", cutover => {
        hang = if log_call("sites", cutover) == 1 { 1h } else { 1s }
        :woke = tasks.limit_waits(5s, () => tasks.sleep(hang)) else fail Down {}
      }),
    ],
    record,
  )

  expect orders("sites") == ["ABC", "ABC", "BCA", "CAB"]
}

// This is the README's example. The work returns normally when its wait is cut short.
test "an action that's cut short by its own limit is reported and retried" {
  saturday_to_tuesday().run_handlers(
    () => [
      Handler.new("sites", cutover => {
        hang = if log_call("sites", cutover) == 1 { forever } else { 1s }
        :whole(_) = tasks.within(30s, () => tasks.sleep(hang)) else fail NoAnswer {}
      }),
    ],
    record,
  )

  expect timed_orders("sites")[..2] == [("ABC", saturday), ("ABC", saturday + 31s)]
  expect Office.runs("sites").map(run => run.outcome is :succeeded) == [false, true, true, true]
}

test "a handler's name and its failure are reported as they are" {
  name = each("", " Sites ", "Añasco/".repeat(500))
  problem = Problem.repeated_candidate("Núñez\n".repeat(500))
  saturday_to_tuesday().run_handlers(
    () => [Handler.new(name, cutover => if log_call(name, cutover) == 1 { fail problem })],
    record,
  )

  expect reports(name)[0] == "{name} 2027-11-06 #1 failed: {problem}"
}

test "a clock that's set back or forward neither repeats a run nor skips one" {
  Clock.jump_after(saturday + 1m - Clock.now(), each(-2h, 100h))
  saturday_to_tuesday().run_handlers(() => [handler("sites")], record)
  expect orders("sites") == ["ABC", "BCA", "CAB"]
  expect timed_orders("sites")[1].1 >= sunday
}

test "after the clock jumps past midnight, the run is at most a minute late" {
  Clock.jump_after(90s, 12h)
  jumped_to = Clock.now() + 90s + 12h
  saturday_to_tuesday().run_handlers(() => [handler("sites")], record)
  expect jumped_to <= timed_orders("sites")[0].1 <= jumped_to + 1m
}

test "a retry waits for midnight again if the clock is set back" {
  Clock.jump_after(saturday + 500ms - Clock.now(), -2h)
  saturday_to_tuesday().run_handlers(() => [handler("sites", 1)], record)
  expect timed_orders("sites")[..2] == [("ABC", saturday), ("ABC", saturday)]
}

test "a stop while waiting for midnight or for a retry is a failure" {
  failures = each(0, 1000)
  expect tasks.limit_waits(
    13h,
    () => saturday_to_tuesday().run_handlers(() => [handler("sites", failures)], record),
  ) fails Stopped {}

  expect orders("sites").all(order => order == "ABC")
}

test "a run that's cut short isn't reported as a success" {
  expect tasks.limit_waits(
    13h,
    () => saturday_to_tuesday().run_handlers(() => [slow(2h)], record),
  ) fails Stopped {}

  expect reports("slow").is_empty()
}

test "no handler runs in a task that's already been stopped" {
  Clock.ms = tuesday.ms()
  expect tasks.limit_waits(1s, () => {
    _ = tasks.sleep(2s)
    saturday_to_tuesday().run_handlers(() => [handler("sites")], record)
  }) fails Stopped {}

  expect orders("sites").is_empty()
}

// Like a save to a file, it takes time, and fails if that's cut short.
fn record_after(time: Duration, run: Run) {
  :woke = tasks.sleep(time) else fail Down {}
  record(run)
}

test "a stop lets a report finish, and isn't mistaken for its failure" {
  expect tasks.limit_waits(
    saturday + 1s - Clock.now(),
    () => saturday_to_tuesday()
      .run_handlers(() => [handler("sites")], run => record_after(2s, run)),
  ) fails Stopped {}

  expect reports("sites") == ["sites 2027-11-06 #1 succeeded"]
}

test "a report can take any time, but holds up a stop for only 5 s" {
  stop = saturday + 1h
  expect tasks.limit_waits(
    stop - Clock.now(),
    () => saturday_to_tuesday()
      .run_handlers(() => [handler("sites")], run => record_after(2h, run)),
  ) fails Down {}

  expect Clock.now() == stop + 5s
}

test "a report's own time limit still applies" {
  expect saturday_to_tuesday().run_handlers(
    () => [handler("sites")],
    run => tasks.limit_waits(1s, () => record_after(2s, run)),
  ) fails Down {}

  expect Clock.now() == saturday + 1s
}

test "a report that fails stops the handlers" {
  expect saturday_to_tuesday()
    .run_handlers(() => [slow(30h), handler("sites")], _ => fail Down {}) fails Down {}
  expect orders(each("slow", "sites")) == ["ABC"]
}

test "a report that fails stops them even if its run failed too" {
  expect saturday_to_tuesday().run_handlers(
    () => [handler("sites", 1)],
    run => {
      if run.outcome is not :succeeded { fail Down {} }
    },
  ) fails Down {}

  expect orders("sites") == ["ABC"]
}

test "after a restart, each handler carries on from its own saved progress" {
  Clock.ms = (sunday + 5h).ms()
  saved: Map<Text, Progress> = Map.of_pairs([
    ("previews", progress_of(saturday_to_tuesday().cutovers[..2])),
    ("sites", progress_of(saturday_to_tuesday().cutovers[..1])),
  ])

  saturday_to_tuesday()
    .run_handlers(() => [handler("previews"), handler("sites"), handler("new")], record, saved)
  expect orders("previews") == ["CAB"]
  expect orders("sites") == ["BCA", "CAB"]
  expect orders("new") == ["ABC", "BCA", "CAB"]
}

test "if a day is closed after its cutover, its order goes to the next open day" {
  Clock.ms = (sunday + 5h).ms()
  snowed_in = abc("America/Chicago", "2027-11-06", "2027-11-09", ["2027-11-07", "2027-11-08"])
  snowed_in.run_handlers(() => [handler("sites")], record, Map.of_pairs([
    ("sites", progress_of(saturday_to_tuesday().cutovers[..2])),
  ]))
  expect timed_orders("sites") == [("BCA", tuesday)]
}

test "two handlers can't share a name" {
  expect saturday_to_tuesday().run_handlers(
    () => [handler("log"), handler("sites"), handler("log")],
    record,
  ) fails RepeatedHandler { name: "log" }

  expect Office.has_no_log()
}
