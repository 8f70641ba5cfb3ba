# rotation

A Stet package that rotates the order of candidates on early-voting ballots, so that no name always comes first. On each open day the top name moves to the bottom: ABC, BCA, CAB. A *cutover* is the local midnight that starts an open day, and your handlers run at each one.

## Using it

    stet add PATH/TO/THIS/FOLDER elections/rotation

Then put `may use Clock, Timer, tasks, clock.sleep_until` below the package's entry in your package.stet.

```stet
import elections/rotation { Calendar, Handler, Rotation }
import time { Date }
import tzdata

fn main() {
  calendar = Calendar {
    first: Date { year: 2024, month: 10, day: 31 },
    last: Date { year: 2024, month: 11, day: 4 },
    closed: [Date { year: 2024, month: 11, day: 2 }],
  }

  zone = tzdata.load("America/Chicago") else panic("tzdata has Chicago")
  mayor = Rotation.new(["Alvarez", "Brooks", "Chen"], calendar, zone)
  Console.print("In force now: {mayor.order_at(Clock.now())}")

  // These dates have passed, so the handler catches up at once. With yours, it waits for midnight.
  mayor.run_handlers(
    () => [Handler.new("log", cutover => Console.print("{cutover.date}: {cutover.order}"))],
    run => if run.outcome is not :succeeded { Log.line("{run.handler}: {run.outcome}") },
  )
}
```

That program saves nothing, so each start runs the handler from the first day again. [demo/main.stet](demo/main.stet) is a fuller one, which carries on where it left off. Build it with `stet build demo/main.stet -o tmp/demo`, and run `tmp/demo`.

| Call | What it does |
|-|-|
| `Rotation.new(base_order, calendar, zone)` | Works out the schedule, or fails with a `Problem`. |
| `order_at(moment)` | Returns the order in force. Before the first open day that's the base order, and on a closed day or after the last, it's the latest open day's. |
| `cutovers` | Lists every `Cutover { open_day, date, at, order }`. |
| `cutovers_after(moment)` | Lists the ones that are still to come. |
| `latest_cutover(moment)` | Returns the last one that has passed, if any has. |
| `Handler.new(name, action)` | Makes a handler, whose action may wait, use ports and fail. Call it inside the function that you pass to `run_handlers`. |
| `run_handlers(handlers, report, done_through)` | Runs every handler for every cutover, and returns after the last. It calls `report` after each run. If its task is canceled first, it fails with `Stopped`. |

- **Make handlers safe to repeat.** A run that fails or panics is retried until it succeeds, and a crash can repeat a run whose progress wasn't saved yet. Each handler has its own task, so one that's stuck holds up only itself. A run has no time limit, so put one on any call that could hang.
- **To survive a restart,** have `report` save the date of each run that succeeded, and pass each handler's latest in `done_through`. If `report` fails, `run_handlers` stops and fails in the same way.
- **To add an emergency closure,** stop the handlers, make a new Rotation with that day closed, and run them again with their saved dates.

## What's proved
These rely on what Stet's time, zone and task libraries promise.
- The order on the k-th open day is the base order rotated by k − 1, and the order at any moment is a permutation of the base order. Nobody is first twice before everyone has been first once.
- Once `Rotation.new` has accepted a calendar, each open day has exactly one cutover, at the first instant that the zone's clocks show its date, and no other day has one. That holds for any zone, whatever its clocks skip or repeat. It refuses only the cases in [NOTES.md](NOTES.md), such as an open day that the zone skips altogether.
- The order only changes when an open day begins. If the clocks fall back across midnight, the new day's order stays.
- `latest_cutover` and `cutovers_after` split the schedule exactly at the moment that they're given.
- If `run_handlers` returns, each handler has succeeded for every cutover after its saved date.
- A handler doesn't start on a cutover until it has succeeded for all the earlier ones after its saved date, and has waited for that cutover's time. Within one call of `run_handlers`, it never repeats a run that succeeded, or goes back to an earlier day.

## What's only tested
- That a run calls the action which was registered for it, and that a failure of the action is caught.
- That retries keep coming, their delays, what `report` is told, and how panics and cancels are handled.
- That handlers don't hold each other up, and carry on correctly after a crash.
- Real zones' clock changes. The results are only as current as the zone that you pass in.
