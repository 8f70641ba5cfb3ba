# rotation

A Stet package that rotates the order of candidates on early-voting ballots, so that no name always comes first. On each open day the top name moves to the bottom: ABC, BCA, CAB. A *cutover* is the local midnight that starts an open day, and your handlers run at each one, or [at a time of day](#running-a-handler-at-a-time-of-day) that you give them. It rotates a whole ballot as one, or [a single contest](#rotating-one-contest).

## Using it

    stet add PATH/TO/THIS/FOLDER elections/rotation

Then put `may use Clock, Timer, tasks, clock.sleep_until` below the package's entry in your package.stet.

```stet
import elections/rotation { Ballot, BallotHandler, BallotRotation, Calendar, Contest }
import io
import time { Date }
import tzdata

fn listing(ballot: Ballot) -> Text {
  ballot.contests.map(contest => "{contest.title}: {contest.lines.join(", ")}\n").join("")
}

fn main() {
  calendar = Calendar {
    first: Date { year: 2024, month: 10, day: 31 },
    last: Date { year: 2024, month: 11, day: 4 },
    closed: [Date { year: 2024, month: 11, day: 2 }],
  }

  // One of these may have a mistyped year.
  for date in calendar.closures_outside_period() {
    Log.line("warning: the closure {date} is outside the voting period, so it closes nothing")
  }

  zone = tzdata.load("America/Chicago") else panic("tzdata has Chicago")
  contests: List<Contest> = [
    Contest { title: "Mayor", base_order: ["Alvarez", "Brooks"], fixed_lines: ["Write-in"] },
    Contest { title: "Council", base_order: ["Chen", "Diaz", "Evans"] },
    Contest { title: "Measure 1", fixed_lines: ["Yes", "No"] },
  ]

  election = BallotRotation.new(contests, calendar, zone)

  // This voter lives outside the council's district.
  Console.print(listing(election.ballot_at(Clock.now()).only(["Mayor", "Measure 1"])))

  // These dates have passed, so the handler catches up at once. With yours, it waits for midnight.
  election.run_handlers(
    () => [BallotHandler.new("log", cutover => io.write_stdout(listing(cutover.ballot)))],
    run => if run.outcome is not :succeeded { Log.line("{run.handler}: {run.outcome}") },
  )
}
```

It prints:

```text
Mayor: Brooks, Alvarez, Write-in
Measure 1: Yes, No

Mayor: Alvarez, Brooks, Write-in
Council: Chen, Diaz, Evans
Measure 1: Yes, No
Mayor: Brooks, Alvarez, Write-in
Council: Diaz, Evans, Chen
Measure 1: Yes, No
Mayor: Alvarez, Brooks, Write-in
Council: Evans, Chen, Diaz
Measure 1: Yes, No
Mayor: Brooks, Alvarez, Write-in
Council: Chen, Diaz, Evans
Measure 1: Yes, No
```

That program saves nothing, so each start runs the handler from the first day again. The program in [demo/](demo/) is a fuller one, which carries on where it left off. Build it with `stet build demo/main.stet -o tmp/demo`, and run `tmp/demo`. If you ran it when it had one contest, remove the folder rotation-demo first, or it refuses that progress.

| Call | What it does |
|-|-|
| `calendar.closures_outside_period()` | Lists the closures that are before `first` or after `last`, once each and in date order. They're accepted, so you can pass the whole year's, but they close nothing. |
| `Contest { title, base_order, fixed_lines }` | Describes a contest. Its names rotate, and its fixed lines stay below them. Either list may be left out. |
| `BallotRotation.new(contests, calendar, zone)` | Works out the schedule. It fails with a `BallotProblem` for the first wrong contest, or else with a `Problem` for the calendar. |
| `ballot_at(moment)` | Returns the `Ballot { contests }` in force, where each is a `ContestLines { title, lines }`. Before the first open day that's the first day's, and on a closed day or after the last, it's the latest open day's. |
| `ballot.only(titles)` | Returns just those contests, once each and in ballot order, or fails with the first `UnknownContest { title }`. |
| `cutovers` | Lists every `BallotCutover { open_day, date, at, ballot }`. |
| `cutovers_after(moment)` | Lists the ones that are still to come. |
| `latest_cutover(moment)` | Returns the last one that has passed, if any has. |
| `BallotHandler.new(name, action)` | Makes a handler, whose action may wait, use ports and fail. Call it inside the function that you pass to `run_handlers`. |
| `handler.at(hour, minute)` | Returns that handler with a time of day, at which it runs in place of midnight. |
| `run_handlers(handlers, report, saved)` | Runs every handler for every cutover, and returns after the last. It calls `report` with a `BallotRun` after each run. If its task is canceled first, it fails with `Stopped`. |
| `"{run.progress}"` | Gives what the handler has succeeded for, as one line of text to save. |
| `Progress.parse(text)` | Loads that, or returns none if it's damaged. A date that an earlier version saved counts as damaged. |
| `progress.cut_back_before(day)` | Forgets that day and the later ones, so that the handler runs for them again. |

A `BallotProblem` is `:no_contests`, `:repeated_title(title)`, `:no_lines(title)` or `:repeated_name(title, name)`.

- **Check the closures.** One that's mistyped leaves its day open, so the later days get the wrong order. Warn of those outside the period, as above. A wrong date inside the period can't be noticed, so have someone compare `cutovers` with the official calendar.
- **Make handlers safe to repeat.** A run that fails or panics is retried until it succeeds, and the next start repeats one that was cut short by a stop, or wasn't saved before a crash. Each handler has its own task, so one that's failing or waiting holds up only itself.
- **Put a limit on any wait that could hang,** since a run has none. This action fails after 30 s, and so is retried. It needs `import tasks`.
  ```stet
  BallotHandler.new("sites", cutover => {
    :whole(_) = tasks.within(30s, () => notify_sites(cutover)) else fail NoAnswer {}
  })
  ```
- **Have an action fail if its work wasn't done.** One that returns counts as a success, and isn't retried. So log with `io.write_stdout`, since `Console.print` can lose a line without failing.
- **In a long computation,** call `tasks.yield_now()` often. The handlers share one thread, so the others can't run until you do.
- **To survive a restart,** [save each handler's progress](#saving-progress).
- **To add an emergency closure,** stop the handlers, make a new rotation with that day closed, and run them again with their saved progress. If that changes a ballot that they've already published, the start is refused.
- **Progress holds every line of every day.** With 100 contests of 21 lines, that's 1 to 5 MB for each handler after 45 days, and each save writes all of it.

## Saving progress
Copy [demo/saving.stet](demo/saving.stet), which saves and loads each handler's progress:

```stet
import io
import elections/rotation { BallotHandler, BallotRun, Progress }
import runs
import tasks

pub const folder: Path = "rotation-demo"

pub fn make_progress_folder() { io.make_folders("{folder}/progress") }

// Each handler has a file of its own, since their runs can end at the same time.
pub fn save_progress(run: BallotRun) {
  file: Path = "{folder}/progress/{run.handler}"

  // A report has until 5 s after a stop, and the action may have used that up.
  if tasks.deadline_left() < 5s {
    tasks.uncanceled(5s, () => io.save(file, "{run.progress}"))
  } else {
    io.save(file, "{run.progress}")
  }
}

// Takes the same function as `run_handlers`, so that no handler can be left out.
pub fn load_progress(handlers: scope fn() -> List<BallotHandler>) -> Map<Text, Progress> {
  // Handlers can only be made inside a call such as `run_handlers` or `runs.keeping`.
  names = runs.keeping(() => handlers().map(handler => handler.name))

  var saved = Map<Text, Progress>()
  for name in names {
    text = io.read("{folder}/progress/{name}") catch io.Error { reason: :missing, .. } { continue }
    saved[name] = Progress.parse(text) else fail DamagedProgress { handler: name }
  }

  saved
}

pub data DamagedProgress { handler: Text }

DamagedProgress is Shown {
  fn text(self) -> Text {
    "the saved progress of {@handler} can't be read: remove it to run from the first day"
  }
}
```

Then have your `report` save each run that succeeded, and pass what was saved to `run_handlers`:

```stet
fn handlers() -> List<BallotHandler> {
  [BallotHandler.new("preview", write_preview), BallotHandler.new("sites", notify_sites).at(6, 0)]
}

pub fn record(run: BallotRun) {
  if run.outcome is not :succeeded {
    Log.line("{run.handler} for {run.cutover.date}: {run.outcome}")
    return
  }

  save_progress(run) catch e {
    Log.line("couldn't save the progress of {run.handler} for {run.cutover.date}: {e}")
  }
}

pub fn run_office(election: BallotRotation) {
  make_progress_folder()
  election.run_handlers(handlers, record, load_progress(handlers))
}
```

- **Log a failed save, and don't fail.** If `report` fails, every handler stops, and `run_handlers` fails in the same way. A progress has every day so far, so that handler's next good save makes up for it. Until then, a restart repeats the runs that weren't saved. The demo also ends as a failure if a handler's last save failed.
- **After a stop, `report` only has until 5 s after that stop.** An action that computes, or shields itself from being cut off, can use up all of that, and a package can't give any more. Your own code can, so `save_progress` takes a fresh 5 s when it has less. A save that hangs is cut off then. If your stop has a grace period, allow for the longest action and those 5 s.
- **Stet may log "cleanup failed" after such a stop,** since the report's own time ran out. The save only failed if `record` logs that too.

## Running a handler at a time of day
Put `.at(hour, minute)` after the handler. The time is from 00:00 to 23:59, by the clocks of the rotation's zone. In the example above, the previews are made at midnight, and the polling sites are told at 06:00.

- **The ballot in force still changes at midnight.** The handler gets the same cutover as any other, so until it runs, what it last published is the previous open day's.
- **The time is the earliest that a run can start.** A handler that's started late, is still busy with an earlier day or is retrying runs as soon as it can, even at night. So if a job must never overlap a backup, have its action check for one and fail.
- **Each open day gets its one run, whatever the clocks do.** If they skip the time, it runs when they jump, so 02:30 becomes 03:00. If they show the time twice, it runs at the first.
- **You can add, change or remove a time between starts.** It isn't saved in the progress, and has no say in whether a start is refused.
- **No other time can be given.** The numbers are a `time.Hour` and a `time.MinuteOrSecond`, so `.at(24, 0)` doesn't build. Check numbers from a setting with `time.Hour.of(n)` and `time.MinuteOrSecond.of(n)`, or one that's out of range panics before any handler runs.

## When a start is refused
Before any handler runs, `run_handlers` fails with `RefusedBallotProgress { handler, run_again_from, reason, titles }` if a handler's progress is wrong:

| `reason` | What's wrong | `run_again_from` |
|-|-|-|
| `:schedule_differs` | The schedule has a cutover, on or before the latest saved day, that the handler hasn't succeeded for with the same date, open-day number and ballot. | The first such cutover's day |
| `:ahead_of_clock` | The latest saved day hasn't begun in the schedule's zone, and isn't before the first open day. | The latest open day that has begun, or else the first open day |
| `:both` | Both of those. | The earlier of the two |

`titles` says where to look, and is in the refusal's text too. It compares the first such cutover's ballot with the one that the handler published for that date. It lists the contests that are new or whose lines differ, and then those that are gone. It's empty if the schedule doesn't differ, if the handler published no whole ballot for that date, or if only the day's number or the order of the contests has changed.

First check the schedule and the clock, since the mistake may be there. If they're right, cut that handler's progress back, save it, and start again. The handler then runs from that day on. A refusal names one handler, so the next start may name another.

```stet
var saved = load_progress(handlers)
election.run_handlers(handlers, record, saved) catch RefusedBallotProgress(refusal) {
  // Someone has to say that the schedule and the clock are right, as with a flag.
  if is_approved {
    edit progress = saved[refusal.handler]
    progress.cut_back_before(refusal.run_again_from)
    io.save("{folder}/progress/{refusal.handler}", "{progress}")
  }

  fail refusal
}
```

- **A clock that's set back across midnight** blocks a restart until that midnight comes again, if a handler has already run for it.
- **Progress that was saved ahead of time can't be noticed once its last day has begun.** So delete what a rehearsal saved.
- **Closing the latest days after their runs is accepted,** and runs nothing. What was published for them stays on show until the next cutover.
- **Damaged progress can't be cut back.** Delete it, and the handler runs from the first day.

## Rotating one contest
`Rotation.new(["Alvarez", "Brooks", "Chen"], calendar, zone)` rotates one list of names by the same rules, or fails with a `Problem`. It has the same calls, with these names:

| A whole ballot | One contest |
|-|-|
| `ballot_at(moment)` | `order_at(moment)`, which returns the names |
| `BallotCutover` | `Cutover { open_day, date, at, order }` |
| `BallotHandler` and `BallotRun` | `Handler` and `Run` |
| `RefusedBallotProgress` | `RefusedProgress { handler, run_again_from, reason }` |

Both use `Progress`, but a run of one kind never counts as a run of the other. So if you move to a whole ballot during an election, each handler is refused until it's cut back.

A program that was written for one contest before there were whole ballots builds unchanged, with two exceptions:
- `progress.has` takes either kind of cutover, plain, frozen or boxed. If the compiler can't work out what it's been given, as in `progress.has(frozen else plain)`, or that's a box of a borrow, write `progress.has<Cutover>(…)`.
- If your own trait gives handlers an `at`, call it by the trait's name, as in `Audited.at(handler)`, since `handler.at` sets the time.

`Run` and `Handler` are only for one contest, so write `BallotRun` and not `Run<BallotCutover>`. For code that takes either kind of run, declare a trait, and give it the lines `Run is Audited { … }` and `RunFor<C> is Audited { … }`. The second is a `BallotRun`'s.

## What's proved
These rely on what Stet's time, zone and task libraries promise. Each holds for one contest and for a whole ballot, where "order" means every contest's.

**The schedule**
- The order on the k-th open day is the base order rotated by k − 1, and the order at any moment is a permutation of the base order. Nobody is first twice before everyone has been first once.
- Once `new` has accepted a calendar, each open day has exactly one cutover, at the first instant that the zone's clocks show its date, and no other day has one. That holds for any zone, whatever its clocks skip or repeat.
- `new` refuses only the cases in [NOTES.md](NOTES.md), such as an open day that the zone skips altogether. The problem that it gives is one that your input really has, and if several days are wrong, it's about the earliest. It builds no day's order before it refuses.
- A closure either closes a day of the period or is listed by `closures_outside_period`, and never both. That list has nothing else, and is in date order with no repeats.
- The order only changes when an open day begins. If the clocks fall back across midnight, the new day's order stays.
- `latest_cutover` and `cutovers_after` split the schedule exactly at the moment that they're given.

**A whole ballot**
- Every ballot has the contests in the order given, all rotated for the same day. Each one's names are as they'd be if it stood alone, and its fixed lines follow them unchanged.
- A `BallotProblem` is the first thing that's wrong with the first wrong contest, and comes before any problem with the calendar. Which name it gives, if a contest repeats several, is only tested.
- `only` returns just the contests that were asked for, in ballot order, or fails with the first unknown title.
- A refusal's titles are the ones described above.

**The handlers,** for any number of handlers, days and retries
- If `run_handlers` returns, the handlers' names differ, and each has succeeded for every cutover, now or in its saved progress. Each new success has been reported.
- A handler doesn't start on a cutover until it has succeeded for all the earlier ones. It never repeats a success, or goes back to a day before one. A success from an earlier start only counts if it's in the saved progress.
- A handler doesn't start on a cutover until the zone's clocks have reached its time on that day, or midnight if it has no time. That's never before the cutover, in any zone. That a retry waits again, if the clock has been set back, is only tested.
- Each run that isn't cut short is reported once, before that handler's next, with its handler's name, its cutover and its attempt. It's only reported as a success, a failure or a panic if that's how it ended.
- Retries never give up. `run_handlers` only fails if a name is repeated, progress is refused, `report` fails, or it meets a cancel or a deadline. The pause before a retry is a minute at most.

**Saved progress**
- A handler only skips a cutover that its progress has with the same date, number and order, and whose day had begun at the start. A run for one contest never counts for a whole ballot, or the reverse.
- A start is refused in just the cases in the table above, with the first such handler in the list, and the right day and reason. Nothing has been run or reported by then.
- Cutting back to before the refusal's day clears it, and leaves just that day and the later ones to run.
- A report's progress is what was saved, plus the cutovers that have succeeded since. A restart accepts it, if the schedule is the same and the clock hasn't gone back.

No index or sum in the package's own code can go out of range, apart from the 64-bit count of attempts. Nothing is proved about memory, and a valid calendar of thousands of years can run out of it.

### Where the proofs stop
- **At your action.** It's only tested that a run calls the action which you registered, and counts as failed if that fails.
- **At your list of handlers.** The proofs start once the package has taken the list from your function. That it takes every handler, with the time that you gave it, is only tested.
- **At `report` and the task library.** The one-line helpers that call your `report`, read the clock, sleep, catch a panic and look for a cancel are only tested. It's also only tested that each report reaches your `report` unchanged, that a stop leaves it the rest of its 5 s, and that the package sets no deadline of its own.
- **At time passing.** Nothing proves that a wait or a run ever ends, or that a run starts promptly. It's only tested that the package waits for nothing but a handler's time and the pause before a retry. A clock that's set back just after a wait has ended isn't noticed.

## What's only tested
Both kinds share the code that runs the handlers. The longest calendars, the most handlers, jumps of the clock past midnight and the real clock are only tried with one contest.
- That each action gets the right calls at the right times, and `report` the right runs. They're compared with a timetable, for up to 2,000 handlers, ten years of open days, an outage of 69 days and a run of 83 days.
- The exact delays between retries, the text of a failure or a refusal, and how panics, cancels and jumps of the clock are handled.
- That a handler's time changes nothing for the others, and that it runs no later than it has to. Times of day are compared with a clerk who watches the clock, around every zone's changes in 2024.
- That handlers don't hold each other up, and carry on correctly after a crash or a stop. One script also waits for a midnight on the real clock, and another restarts after 2,025 years of open days.
- That progress reads back from its text, and that damage is refused. The text has a CRC-32, which catches accidents and not forgery.
- That five handlers catch up on 45 days of 100 contests in under 10 s, saving to a file after each run.
- That a calendar which ends on 9999-12-31 is refused in under 2 s and 500 MB, with 100 contests of 21 lines or one of 2,000.
- That a program for one contest still builds, and its saved progress still loads.
- Real zones' clock changes. The results are only as current as the zone that you pass in.
- This page's examples, and the demo, of which it's only proved that its `report` never fails. To try them in a project that has added the package, run `slow/added.sh`.
