# Notes

## Rules that must always hold
These hold for one contest and for a whole ballot.

1. On the k-th open day, the ballot has the base order rotated by k − 1 positions, with every candidate exactly once. A closed day never changes the order.
2. On a whole ballot, each contest's names are in the order that they'd have that day if it stood alone, and its fixed lines follow them as given. The contests keep their order, and no ballot mixes two days' orders.
3. Each open day has exactly one cutover, at its first local instant, whatever the clocks do. No shift is skipped, repeated or undone.
4. A closure either closes a day of the period or is listed as outside it, and never both.
5. A wrong calendar is refused promptly, however large the ballot.
6. Every handler runs for every cutover, in date order. It never starts on one before that cutover, or before its own time on that day if it has one.
7. A failed run is retried until it succeeds, before that handler runs for any later cutover.
8. A handler's time changes nothing for any other handler, or in the schedule. It's no part of its progress, and has no say in whether a start is refused.
9. A handler only skips a cutover that its progress shows it succeeded for, with that same date, number and order, or whole ballot. A run for one contest never counts as a run for a whole ballot, or the reverse.
10. Restarting with an unchanged schedule, and a clock that hasn't gone back, is never refused, and repeats no saved run.
11. A refused start runs no handler and reports nothing. Cutting that handler's progress back to before the refusal's day clears the refusal, and the handler then runs from that day on.
12. Damaged progress, or a date that an earlier version saved, is refused and never misread.
13. An older program builds unchanged and gives the same answers, and the progress that it has saved still loads. That covers one that rotates one contest, one that gives its handlers no time, and any that uses the names in README.md as it shows them. README.md has the only two exceptions.

## Other rules
- The first name goes to the bottom, and the rest move up: ABC, BCA, CAB.
- A cutover is the midnight that starts an open day. That includes the first, whose order is the base order. A closed day has none, and no handler runs for it.
- The base order is in force before the first open day. After that it's the latest open day's order, even on a closed day or after the last.
- A base order is refused if it's empty or has a name twice. Names are compared exactly, so two candidates who share one need labels that differ.
- A whole ballot is refused if it has no contests. So is a contest that has an earlier one's title, has no lines, or has a rotating name twice or also among its fixed lines. Those are checked in that order, a contest at a time, and the calendar last.
- If a contest repeats several names, the problem gives the first line, from the top, that repeats a rotating name.
- Fixed lines may repeat, and a name may be in several contests. Titles and lines are compared exactly, and may be empty texts.
- Contests that are taken from a ballot by title come once each, in ballot order. The first unknown title is refused.
- Two whole ballots are the same if they have the same titles in the same order, each with the same lines in the same order. Whether a line is fixed doesn't matter.
- A calendar is refused if it has no open day, or has one outside the years 1 to 9998, where the time zone library's guarantees end.
- An open day that the zone skips altogether, as Samoa skipped 2011-12-30, is refused. The office has to list it as closed.
- If several open days are wrong, the problem is about the earliest. So a last day of 9999-12-31 is refused with the first open day in 9999, unless the zone skips an earlier one.
- Closures may be repeated or out of order, and those outside the period are accepted. If the period ends before it starts, all of them are outside it.
- A handler's time is an hour and a minute, from 00:00 to 23:59, by the clocks of the rotation's zone. No handler runs with any other. 00:00 is the same as no time.
- A handler is due for a cutover at the first instant that the clocks reach its time on that day, or at the cutover if it has no time. If it starts later than that, or is still busy with an earlier day, it runs as soon as it can, whatever the time of day.
- A time that the clocks skip runs as they jump, so 02:30 runs at 03:00. If they jump from 23:00 to midnight, as in Nuuk, 23:30 runs at that midnight.
- A time that the clocks show twice runs once, from the first. It has then passed, so a start or a retry in the repeated hour doesn't wait for the second.
- Retries never give up. The first comes after 1 s, and the delay doubles up to a minute, even past midnight. An action's panic counts as a failed run, unless it's in a shared value's `edit` method or an `atomic` block. That ends the program, and so does a panic in `report`.
- A failed save isn't tried again until that handler's next success. If its last one failed, the demo exits with 1 once every handler has finished.
- A run has no time limit, so an action that hangs is never retried or reported.
- A handler that's failing or waiting holds up only its own later runs. They all share one thread, so one that's computing holds up the others until it waits, ends or calls `tasks.yield_now()`.
- If the clock jumps past the instant that a run is due, it starts within a minute. If it's set back before that instant, a retry waits for it again.
- A run that's cut short by a cancel or a deadline doesn't count as done. It isn't reported either, though one that then panics may be reported as a panic.
- Handlers' names have to differ, since their progress is saved by name.
- A repeated handler name is refused before any progress is. If several handlers' progress is wrong, the first in the list is named. Progress under a name that no handler has is ignored.
- A whole ballot's refusal lists titles from the first cutover at which the schedule differs, even if the clock makes the day to run again from an earlier one. The contests that are new or changed come first, in ballot order, and then those that are gone, in their old order. The list is empty if the handler published no whole ballot for that date.
- Progress that ends before the first open day is always accepted, even if it's ahead of the clock.
- A day has begun from its first instant, even if the clocks then fall back. The latest saved day has to have begun, even if it's now closed.
- Progress keeps a day that's closed after its run, so reopening it with the same number and order doesn't repeat that run. It also keeps an earlier election's days.
- Progress doesn't record the zone or a cutover's instant, so a change of zone doesn't make the schedule differ.
- Saved progress has to be loaded exactly as it was written. A text that's been edited, even by adding a line break, counts as damaged.
