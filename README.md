# rotation

This Stet package rotates the order of candidates on early-voting ballots, so that no name always comes first. On each open day the top name moves to the bottom: ABC, BCA, CAB. A closed day changes nothing.

You give it the contests, the calendar and your time zone. It tells you the ballot in force at any moment, and runs your *handlers* for each *cutover*, which is the local midnight that starts an open day. A handler might make the ballot previews or notify the polling sites.

## Getting started
Add the package to your project:

    stet add PATH/TO/THIS/FOLDER elections/rotation

Put `may use Clock, Timer, tasks, clock.sleep_until` below its entry in your package.stet. Then save this as main.stet, and run it with `stet run main.stet`.

```stet
import elections/rotation { Ballot, BallotHandler, BallotRotation, Calendar, Contest }
import io
import time { Date }
import tzdata

fn listing(ballot: Ballot) -> Text {
  ballot.contests.map(contest => "{contest.title}: {contest.lines.join(", ")}\n").join("")
}

fn main() {
  calendar = Calendar {
    first: Date { year: 2024, month: 10, day: 31 },
    last: Date { year: 2024, month: 11, day: 4 },
    closed: [Date { year: 2024, month: 11, day: 2 }],
  }

  // One of these may have a mistyped year.
  for date in calendar.closures_outside_period() {
    Log.line("warning: the closure {date} is outside the voting period, so it closes nothing")
  }

  zone = tzdata.load("America/Chicago") else panic("tzdata has Chicago")
  contests: List<Contest> = [
    Contest { title: "Mayor", base_order: ["Alvarez", "Brooks"], fixed_lines: ["Write-in"] },
    Contest { title: "Council", base_order: ["Chen", "Diaz", "Evans"] },
    Contest { title: "Measure 1", fixed_lines: ["Yes", "No"] },
  ]

  election = BallotRotation.new(contests, calendar, zone)

  // This voter lives outside the council's district.
  Console.print(listing(election.ballot_at(Clock.now()).only(["Mayor", "Measure 1"])))

  // These dates have passed, so the handler catches up at once. With yours, it waits for midnight.
  election.run_handlers(
    () => [BallotHandler.new("log", cutover => io.write_stdout(listing(cutover.ballot)))],
    run => if run.outcome is not :succeeded { Log.line("{run.handler}: {run.outcome}") },
  )
}
```

It prints that voter's ballot, and then the whole ballot for each of the four open days:

```text
Mayor: Brooks, Alvarez, Write-in
Measure 1: Yes, No

Mayor: Alvarez, Brooks, Write-in
Council: Chen, Diaz, Evans
Measure 1: Yes, No
Mayor: Brooks, Alvarez, Write-in
Council: Diaz, Evans, Chen
Measure 1: Yes, No
Mayor: Alvarez, Brooks, Write-in
Council: Evans, Chen, Diaz
Measure 1: Yes, No
Mayor: Brooks, Alvarez, Write-in
Council: Chen, Diaz, Evans
Measure 1: Yes, No
```

That program saves nothing, so each start runs the handler from the first day again. The one in [demo/](demo/) carries on where it left off, so copy that, and change its `import rotation` lines to `import elections/rotation`. To try it in this folder, run `stet build demo/main.stet -o tmp/demo` and then `tmp/demo`.

## Before a real election
- **Run only one copy at a time.** Two copies each run every handler.
- **Have someone compare `cutovers` with the official calendar.** A mistyped closure leaves its day open, so the later days get the wrong order. The warning above only catches one that's outside the voting period.
- **Make handlers safe to repeat.** A run that fails or panics is retried until it succeeds, and the next start repeats one that wasn't saved.
- **Have an action fail if its work wasn't done,** since one that returns counts as a success. `Console.print` can lose a line without failing, so use `io.write_stdout`.
- **Keep the handlers' names.** Progress is saved by name, so a renamed handler runs again from the first day.
- **Withdrawing a candidate changes the past days' orders too,** since every day's order comes from the base order. The next start is [refused](#when-a-start-is-refused), and going on publishes those days again with their new orders.
- **Delete what a rehearsal saved.** Once its last day has begun, it can't be told from real progress.
- **Call `tasks.yield_now()` often in a long computation.** A handler that fails or waits holds up only itself, but they all share one thread.
- **Limit any wait that could hang,** since a run has no time limit. This action fails after 30 s, and so is retried:
  ```stet
  BallotHandler.new("sites", cutover => {
    :whole(_) = tasks.within(30s, () => notify_sites(cutover)) else fail NoAnswer {}
  })
  ```

## Saving and loading progress
This is the demo's [saving.stet](demo/saving.stet). Put it beside your main.stet, with a folder of your own:

```stet
import io
import elections/rotation { BallotHandler, BallotRun, Progress }
import runs
import tasks

pub const folder: Path = "rotation-demo"

pub fn make_progress_folder() { io.make_folders("{folder}/progress") }

// Each handler has a file of its own, since their runs can end at the same time.
pub fn save_progress(run: BallotRun) {
  file: Path = "{folder}/progress/{run.handler}"

  // A report has until 5 s after a stop, and the action may have used that up.
  if tasks.deadline_left() < 5s {
    tasks.uncanceled(5s, () => io.save(file, "{run.progress}"))
  } else {
    io.save(file, "{run.progress}")
  }
}

// Takes the same function as `run_handlers`, so that no handler can be left out.
pub fn load_progress(handlers: scope fn() -> List<BallotHandler>) -> Map<Text, Progress> {
  // Handlers can only be made inside a call such as `run_handlers` or `runs.keeping`.
  names = runs.keeping(() => handlers().map(handler => handler.name))

  var saved = Map<Text, Progress>()
  for name in names {
    text = io.read("{folder}/progress/{name}") catch io.Error { reason: :missing, .. } { continue }
    saved[name] = Progress.parse(text) else fail DamagedProgress { handler: name }
  }

  saved
}

pub data DamagedProgress { handler: Text }

DamagedProgress is Shown {
  fn text(self) -> Text {
    "the saved progress of {@handler} can't be read: remove it to run from the first day"
  }
}
```

Then save each run that succeeded, and pass what was saved to `run_handlers`. Your program needs `import ./saving { folder, load_progress, make_progress_folder, save_progress }` and the package's `BallotRun`. Here `write_preview` and `notify_sites` are your own functions, which each take a `BallotCutover`.

```stet
fn handlers() -> List<BallotHandler> {
  [BallotHandler.new("preview", write_preview), BallotHandler.new("sites", notify_sites).at(6, 0)]
}

pub fn record(run: BallotRun) {
  if run.outcome is not :succeeded {
    Log.line("{run.handler} for {run.cutover.date}: {run.outcome}")
    return
  }

  save_progress(run) catch e {
    Log.line("couldn't save the progress of {run.handler} for {run.cutover.date}: {e}")
  }
}

pub fn run_office(election: BallotRotation) {
  make_progress_folder()
  election.run_handlers(handlers, record, load_progress(handlers))
}
```

- **Log a failed save, and don't fail,** or every handler stops. A progress has every day so far, so the next good save makes up for it.
- **Allow for the longest action and 5 s more when you stop the program.** A package can only give your report until 5 s after a stop, so `save_progress` takes a fresh 5 s when it has less. Stet may then log "cleanup failed", but the save only failed if `record` logs that too.
- **Each save writes every line of every day so far.** With 100 contests of 21 lines, that's 1 to 5 MB for each handler after 45 days.

## The calls
| Call | What it does |
|-|-|
| `Contest { title, base_order, fixed_lines }` | Describes a contest. Its names rotate, and its fixed lines stay below them. Either list may be left out. |
| `calendar.closures_outside_period()` | Lists the closures before `first` or after `last`, once each and in date order. They're accepted, but close nothing. |
| `BallotRotation.new(contests, calendar, zone)` | Works out the schedule, or fails with one of the problems below. |
| `ballot_at(moment)` | Returns the `Ballot { contests }` in force, where each is a `ContestLines { title, lines }`. That's the latest open day's, or the first day's before voting begins. |
| `ballot.only(titles)` | Returns just those contests, once each and in ballot order, or fails with the first `UnknownContest { title }`. |
| `cutovers` | Lists every `BallotCutover { open_day, date, at, ballot }`. The first has the base order. |
| `cutovers_after(moment)` | Lists the ones that are still to come. |
| `latest_cutover(moment)` | Returns the last one that has passed, if any has. |
| `BallotHandler.new(name, action)` | Makes a handler, whose action may wait, use ports and fail. Call it inside the function that you pass to `run_handlers`. |
| `handler.at(hour, minute)` | Returns that handler with a [time of day](#running-at-a-time-of-day). |
| `run_handlers(handlers, report, saved)` | Runs every handler for every cutover, and returns after the last. After each run it calls `report` with a `BallotRun { handler, cutover, attempt, outcome, progress }`. It fails with `RepeatedHandler` if two share a name, with `Stopped` if its task is canceled, or with `report`'s own failure. |
| `"{run.progress}"` | Gives what the handler has succeeded for, as one line of text to save. |
| `Progress.parse(text)` | Loads that, or returns none if it's damaged or edited at all. Delete damaged progress, and the handler runs from the first day. |
| `progress.cut_back_before(day)` | Forgets that day and the later ones, so that the handler runs for them again. |

`new` checks the contests first, and fails with a `BallotProblem` for the first wrong one. That's `:no_contests`, `:repeated_title(title)`, `:no_lines(title)` or `:repeated_name(title, name)`. Otherwise it may fail with a `Problem`:

| `Problem` | What's wrong |
|-|-|
| `:no_open_days` | The calendar has no open day. |
| `:year_out_of_range(date)` | This open day isn't in the years 1 to 9998. |
| `:date_skipped_by_zone(date)` | The zone skips this whole day, so you have to list it as closed. |
| `:no_candidates` | [One contest's](#rotating-one-contest) base order is empty. |
| `:repeated_candidate(name)` | One contest's base order has this name twice. |

## Running at a time of day
A handler with `.at(6, 0)` runs at 06:00 by the zone's clocks, in place of midnight. The ballot in force still changes at midnight. You can add, change or remove a time between starts.

The time is only the earliest that a run can start. A handler that's late or retrying runs as soon as it can, even at night. If the clocks skip the time, it runs when they jump, and if they show it twice, it runs at the first.

A time is from 00:00 to 23:59. Check numbers from a setting with `time.Hour.of(n)` and `time.MinuteOrSecond.of(n)`, or one that's out of range panics before any handler runs.

## When a start is refused
To change the schedule, as for an emergency closure, stop the program and start it with the new rotation and the saved progress. If a handler's progress doesn't fit, `run_handlers` fails with `RefusedBallotProgress { handler, run_again_from, reason, titles }` before any handler runs.

| `reason` | What's wrong | `run_again_from` |
|-|-|-|
| `:schedule_differs` | The schedule has a cutover, on or before the latest saved day, that the handler hasn't succeeded for with the same date, open-day number and ballot. | The first such cutover's day |
| `:ahead_of_clock` | The latest saved day hasn't begun in the schedule's zone, and isn't before the first open day. | The latest open day that has begun, or else the first open day |
| `:both` | Both of those are so. | The earlier of the two |

`titles` compares the first such cutover's ballot with the one that the handler published for that date, if it published one. It lists the contests that are new or whose lines differ, and then those that are gone.

First check the schedule and the clock, since the mistake may be there. If they're right, cut that handler's progress back, save it, and start again. A refusal names one handler, so the next start may name another.

```stet
var saved = load_progress(handlers)
election.run_handlers(handlers, record, saved) catch RefusedBallotProgress(refusal) {
  // Someone has to say that the schedule and the clock are right, as with a flag.
  if is_approved {
    edit progress = saved[refusal.handler]
    progress.cut_back_before(refusal.run_again_from)
    io.save("{folder}/progress/{refusal.handler}", "{progress}")
  }

  fail refusal
}
```

Closing the latest days after their runs is accepted, and runs nothing. What was published for them stays on show until the next cutover.

## Rotating one contest
`Rotation.new(["Alvarez", "Brooks", "Chen"], calendar, zone)` rotates one list of names by the same rules. It has the same calls, with these names:

| A whole ballot | One contest |
|-|-|
| `ballot_at(moment)` | `order_at(moment)`, which returns the names |
| `BallotCutover` | `Cutover { open_day, date, at, order }` |
| `BallotHandler` and `BallotRun` | `Handler` and `Run` |
| `RefusedBallotProgress` | `RefusedProgress { handler, run_again_from, reason }` |

A run of one kind never counts as a run of the other. So if you switch during an election, each handler is refused until it's cut back. For code that takes either kind of run, declare a trait, and give it the lines `Run is Audited { … }` and `RunFor<C> is Audited { … }`. The second is a `BallotRun`'s.

An older program builds unchanged, with two exceptions:
- If the compiler can't work out what `progress.has` was given, as in `progress.has(frozen else plain)`, or that's a box of a borrow, write `progress.has<Cutover>(…)`.
- If your own trait gives handlers an `at`, call it by the trait's name, as in `Audited.at(handler)`.

## What's proved
These hold for one contest and for a whole ballot. They rely on what Stet's time, zone and task libraries promise.

**The schedule**
- The order on the k-th open day is the base order rotated by k − 1, with nobody lost or repeated, and it only changes when an open day begins. Nobody is first twice before everyone has been first once. On a whole ballot, each contest is as it would be alone, with its fixed lines after it.
- Each open day has exactly one cutover, at the first instant that the zone's clocks show its date, whatever they skip or repeat. No other day has one.
- `new` refuses only the problems above, and gives one that your input really has, about the first wrong contest or day. It builds no day's order before it refuses.
- `closures_outside_period`, `ballot_at`, `only`, `cutovers_after` and `latest_cutover` answer as the table of calls says.

**The handlers**
- If `run_handlers` returns, each handler has succeeded for every cutover, now or in its saved progress.
- A handler takes the cutovers in date order, and never repeats a success from this start or from its saved progress. It doesn't start on one until the zone's clocks have reached its time on that day, or midnight if it has none.
- Each run that isn't cut short is reported once, as it really ended, before that handler's next run.
- Retries never give up, and the pause before each is a minute at most.

**Saved progress**
- A handler only skips a cutover that its progress has with the same date, number and order, and whose day has begun.
- A start is refused in just the cases above, with the right handler, day, reason and titles. Cutting back to before that day clears the refusal.
- A report's progress is what was saved, plus the successes since. A restart accepts it, if the schedule is the same and the clock hasn't gone back.

No index or sum in the package can go out of range, apart from the 64-bit count of attempts.

## What's only tested
- **The edges of the handlers' proofs are only tested.** They're that the package takes every handler and time from your list, that a run calls your action and fails if it does, and that each report reaches your `report`. So are the one-line helpers that read the clock, sleep, catch a panic and look for a cancel.
- **Nothing proves that a run starts promptly, or ever ends.** Calls are compared with a timetable for up to 2,000 handlers and ten years of days, and tried with crashes, stops and jumps of the clock. The largest of those tests use one contest. A clock that's set back just after a wait has ended isn't noticed.
- **Real zones are only tested,** around each one's clock changes in 2024. The results are only as current as the zone that you pass in.
- **The saved text is only tested** to read back, and to be refused if it's damaged. Its checksum catches accidents, and not forgery.
- **Speed and memory are only tested.** Five handlers catch up on 45 days of 100 contests in under 10 s, and a calendar that ends on 9999-12-31 is refused in under 2 s and 500 MB. A valid calendar of thousands of years can run out of memory.
- **Tests alone cover** the exact delays between retries, that a retry waits again if the clock is set back, the time that a stop leaves a report, the wording of failures, which name is given if a contest repeats several, older programs, this page's examples and the demo. Of the demo, it's only proved that its report never fails.

To check all of this, run `stet prove --thorough` and `stet test --thorough --scripts`. `slow/added.sh` tries the examples in a project that has added the package.
