# Reviews

## 2027-01-07, at c7bd7d6
One minor bug. I found no wrong order, and no run that was lost or early, apart from the gaps below.

### Bug: a calendar that ends on 9999-12-31 can run out of memory instead of being refused
- **Input:** `BallotRotation.new` with 100 contests of 20 names and a write-in line, which is the size that README.md uses, in America/Chicago. The calendar is from 2026-10-01 to 9999-12-31, a common placeholder for an end date that isn't set yet.
- **Right answer:** a prompt failure with `:year_out_of_range`. NOTES.md says that a calendar is refused if it has an open day outside the years 1 to 9998.
- **What it did:** with 8 GB allowed, the program ended with "The program ran out of memory" and exit code 102. With no limit it passed 10 GB in 6 s, and I stopped it. Smaller ballots do get the refusal, but 10 contests of 4 names took 9.7 GB and 7 s, and 3 contests of 3 names took 2.6 GB. The large ballot with 45 days takes 13 MB.

### Gaps for the owner to decide
These are as README.md or NOTES.md describe them, but could hurt an office. I saw each one. Dates are from the ticket's election: Chicago, October 29 to November 2, 2026, with October 31 closed.
1. **Closing a day after its run leaves the wrong order on show, with no warning.** Close October 30 at 03:00 that day, and restart. That's accepted. The ballot in force goes back to A, B, C, and so agrees with a handler at 06:00, but the midnight preview stays B, C, A until November 1. If the last day is closed that way, nothing ever corrects it.
2. **A clock that's briefly wrong publishes the rest of the election.** When it jumped 30 days ahead on October 29, the handler ran for all three later days, and `run_handlers` returned as a success. So nothing is left running once the clock is put right.
3. **A rehearsal's progress skips a real run.** Progress for October 29 was accepted at 03:00 that day, though the handler's time is 06:00, and the 06:00 run never came. The ticket requires that such a start is accepted.
4. **An action that hangs is silent.** It had no report and no retry for a week, and missed every later day.
5. **One handler can stop or delay the others.** A panic in `report`, or in a shared value's `edit` method that an action calls, ended the program. An action that computed for 3 s held up another handler for 3 s.
6. **A handler can run when the clocks show an earlier time than its own.** With the time 01:30, a start at the second 01:10 on November 1 ran at once (open question 2 in NOTES.md). With the time 06:00, a start at 03:00 ran at once for the day before.

Also, nothing says to run only one copy. Two at once each ran every handler for every day, though their progress stayed sound.

### What I tried
- The cutover and 11 times of day, on the day of each clock change from 1970 to 2040 and the day before, in every zone. All 756,096 instants agreed with Python's zoneinfo on the same zone files.
- 1,440 handlers, one for each minute of the day. Handlers that share a time, with one failing. `.at` given twice, no handlers, an empty name, and `run_handlers` inside an action's tasks.
- A stop 1 ms before, at and after a handler's time, and the clock set back 23 hours between retries.
- Saving and loading titles and names that are empty, 3 MB long, or have line breaks, quotes, NUL or odd Unicode.
- The demo with progress that was cut short, empty, behind a link or saved before times were added. Also with a full output, a preview that couldn't be written, two copies at once, and a kill timed at each of its first 60 ms.
- README.md's first example, in a new project with `stet add`.

### What's called proved
In a scratch copy, all 154 claims were still proved after each of these slips. README.md now says that both parts are only tested.
- A handler waits for its time only before its first attempt, so a retry is early if the clock was set back. Two tests catch that.
- `run_handlers` drops every handler's time as it takes the list, so all of them run at midnight.
