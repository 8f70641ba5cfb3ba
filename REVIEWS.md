# Reviews

## 2027-01-07, at c7bd7d6
One minor bug. I found no wrong order, and no run that was lost or early, apart from the gaps below.

### Bug: a calendar that ends on 9999-12-31 can run out of memory instead of being refused
- **Input:** `BallotRotation.new` with 100 contests of 20 names and a write-in line, which is the size that README.md uses, in America/Chicago. The calendar is from 2026-10-01 to 9999-12-31, a common placeholder for an end date that isn't set yet.
- **Right answer:** a prompt failure with `:year_out_of_range`. NOTES.md says that a calendar is refused if it has an open day outside the years 1 to 9998.
- **What it did:** with 8 GB allowed, the program ended with "The program ran out of memory" and exit code 102. With no limit it passed 10 GB in 6 s, and I stopped it. Smaller ballots do get the refusal, but 10 contests of 4 names took 9.7 GB and 7 s, and 3 contests of 3 names took 2.6 GB. The large ballot with 45 days takes 13 MB.

### Gaps for the owner to decide
These are as README.md or NOTES.md describe them, but could hurt an office. I saw each one. Dates are from the ticket's election: Chicago, October 29 to November 2, 2026, with October 31 closed.
1. **Closing a day after its run leaves the wrong order on show, with no warning.** Close October 30 at 03:00 that day, and restart. That's accepted. The ballot in force goes back to A, B, C, and so agrees with a handler at 06:00, but the midnight preview stays B, C, A until November 1. If the last day is closed that way, nothing ever corrects it.
2. **A clock that's briefly wrong publishes the rest of the election.** When it jumped 30 days ahead on October 29, the handler ran for all three later days, and `run_handlers` returned as a success. So nothing is left running once the clock is put right.
3. **A rehearsal's progress skips a real run.** Progress for October 29 was accepted at 03:00 that day, though the handler's time is 06:00, and the 06:00 run never came. The ticket requires that such a start is accepted.
4. **An action that hangs is silent.** It had no report and no retry for a week, and missed every later day.
5. **One handler can stop or delay the others.** A panic in `report`, or in a shared value's `edit` method that an action calls, ended the program. An action that computed for 3 s held up another handler for 3 s.
6. **A handler can run when the clocks show an earlier time than its own.** With the time 01:30, a start at the second 01:10 on November 1 ran at once (open question 2 in NOTES.md). With the time 06:00, a start at 03:00 ran at once for the day before.

Also, nothing says to run only one copy. Two at once each ran every handler for every day, though their progress stayed sound.

### What I tried
- The cutover and 11 times of day, on the day of each clock change from 1970 to 2040 and the day before, in every zone. All 756,096 instants agreed with Python's zoneinfo on the same zone files.
- 1,440 handlers, one for each minute of the day. Handlers that share a time, with one failing. `.at` given twice, no handlers, an empty name, and `run_handlers` inside an action's tasks.
- A stop 1 ms before, at and after a handler's time, and the clock set back 23 hours between retries.
- Saving and loading titles and names that are empty, 3 MB long, or have line breaks, quotes, NUL or odd Unicode.
- The demo with progress that was cut short, empty, behind a link or saved before times were added. Also with a full output, a preview that couldn't be written, two copies at once, and a kill timed at each of its first 60 ms.
- README.md's first example, in a new project with `stet add`.

### What's called proved
In a scratch copy, all 154 claims were still proved after each of these slips. README.md now says that both parts are only tested.
- A handler waits for its time only before its first attempt, so a retry is early if the clock was set back. Two tests catch that.
- `run_handlers` drops every handler's time as it takes the list, so all of them run at midnight.

## 2027-01-07, second review, at fe40e55
Two minor bugs, and still no wrong order, and no run that was skipped or early. The code hasn't changed since the review above, so its bug and gaps stand.

### Bug: some programs that rotate one contest no longer build
- **Input:** this program, with the package added as `elections/rotation`. With the package at a8f7696, the last commit before whole ballots, it builds and prints `log ["A", "B"]`.
  ```stet
  import elections/rotation { Calendar, Handler, Rotation, Run }
  import time { Date }
  import tzdata

  trait Audited { line(self) -> Text }

  Run is Audited { fn line(self) -> Text { "{@handler} {@cutover.order}" } }

  fn main() {
    day = Date { year: 2024, month: 10, day: 31 }
    zone = tzdata.load("America/Chicago") else panic("tzdata has Chicago")
    Rotation.new(["A", "B"], Calendar { first: day, last: day }, zone)
      .run_handlers(() => [Handler.new("log", _ => {})], run => Console.print(run.line()))
  }
  ```
- **Right answer:** the same now. Rule 14 in NOTES.md, from the whole-ballot ticket, says that such a program builds unchanged. A trait is the only way for an importer to give `Run` a method.
- **What it did:** the build failed with "arg-count: `Run` is generic, so its line has to name the parameters". Following that advice doesn't help: `Run<C> is Audited` can't read `@cutover.order`, and `Run<Cutover> is Audited` is refused.
- **Two more that built then and don't now:** `Handler is Audited { … }` fails with type-shape, and `progress.has(cutover)` fails with unmet-trait if the cutover is in a `Frozen` or a `Box`.

### Bug: after a stop, `report` can get none of its 5 s, so a run that succeeded isn't saved
- **Input:** a handler with two past cutovers, whose action takes 7 s and mustn't be cut off, as in `tasks.uncanceled(30s, () => tasks.sleep(7s))`. `report` saves the progress with `io.save`. Stop it after 1 s, by SIGTERM under `sockets.until_signal` with 60 s of grace, or by `tasks.limit_waits`. With the latter, an action that just computes for 7 s does the same.
- **Right answer:** the progress is saved, and `run_handlers` fails with `Stopped`, as it does when the action takes 4 s. README.md says "A stop gives `report` 5 s to finish, and only then interrupts it", and this save takes milliseconds.
- **What it did:** `report` was called with `:succeeded`, but its save was interrupted at once and wrote nothing. `run_handlers` failed with `"saved.txt": it was stopped`, so an orderly stop looks like a failed save, and the next start has to repeat the run. Handlers have to be safe to repeat, so the harm is small. If the 5 s are meant to count from the stop, and to include the action, README.md needs to say so.

### More gaps for the owner to decide
These are as README.md or NOTES.md describe them, and I saw each one. The election is the ticket's, as above.
1. **One failed save stops every handler for good.** The report for "log" failed once, at midnight on October 30. `run_handlers` failed with it, so the 06:00 notice from "sites" never came, and nor did any later one. A failed action is retried forever, but a report isn't retried at all.
2. **A closure with the wrong year is ignored without a word.** With 2025-10-31 typed for 2026-10-31, the closed day got a cutover, and both later days had the wrong order: A, B, C and B, C, A, in place of C, A, B and A, B, C.
3. **Renaming a handler sends out every old order again.** "sites" had run for all four days. Restarted as "Sites" at 14:00 on November 2, with that progress still passed in, it published all four days' orders at once, during voting.
4. **A candidate can't be withdrawn without rewriting the past.** Taking A out of A, B, C, D on November 1 was refused from October 29. After the cut back, the handler published B, C, D and C, D, B for October 29 and 30, which no voter saw, and the schedule gave those as the past days' orders.
5. **A name that's entered twice can get two turns at the top.** "Chen" beside "Chen " was accepted, and so was "Núñez" with its accents encoded in two ways.

### What I tried
- 23 small one-contest programs that built before whole ballots, each built again just before times of day, and now. Only those in the first bug differed. A later program whose own trait gives handlers an `at` now clashes with the new `.at`, which I don't count, since any new method could do that.
- A real program whose action fails, times out or cancels its own tasks in 22 ways, such as a silent web server, a slow child process, a panic in a subtask or on a helper thread, a stack overflow and running out of memory. Each failure or panic was reported and retried, and the other handler finished.
- Actions that wait in 19 ways and ignore being cut short, each stopped by a deadline, SIGTERM and another handler's failed report. None that was interrupted counted as a success. Also an action on a named pipe, and one whose output nobody reads.
- The cutover and six times of day around every zone's changes from 1800 to 1969 and 2041 to 2101, and in seven POSIX zones: 450,338 instants, against Python's zoneinfo and the C library. They differed only at New Year in `EST5EDT,0/0,J365/25`, where the package rightly keeps summer time all year.
- README.md's code for a time of day, a time limit and going on after a refusal, in a new project, through an emergency closure. `stet release` passed there and in the package, and so did `stet prove deps`.
- 5,000 contests, 20,000 names in one contest, 1,000 days, and 50,000 handlers, each with a restart. None took over 5 s to catch up. 1,000 handlers on README.md's large ballot took 5.3 GB, in line with its figure for each.
