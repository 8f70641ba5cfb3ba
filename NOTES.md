# Notes

## Rules that must always hold
These hold for one contest and for a whole ballot.

1. On the k-th open day, the ballot has the base order rotated by k − 1 positions, with every candidate exactly once. A closed day never changes the order.
2. On a whole ballot, each contest's names are in the order that they'd have that day if it stood alone, and its fixed lines follow them as given. The contests keep their order, and no ballot mixes two days' orders.
3. Each open day has exactly one cutover, at its first local instant, whatever the clocks do. No shift is skipped, repeated or undone.
4. A closure either closes a day of the period or is listed as outside it, and never both.
5. A wrong calendar is refused promptly, however large the ballot.
6. Every handler runs for every cutover, in date order. It never starts on one before that cutover, or before its own time on that day if it has one.
7. A failed run is retried until it succeeds, before that handler runs for any later cutover.
8. A handler's time changes nothing for any other handler, or in the schedule. It's no part of its progress, and has no say in whether a start is refused.
9. A handler only skips a cutover that its progress shows it succeeded for, with that same date, number and order, or whole ballot. A run for one contest never counts as a run for a whole ballot, or the reverse.
10. Restarting with an unchanged schedule, and a clock that hasn't gone back, is never refused, and repeats no saved run.
11. A refused start runs no handler and reports nothing. Cutting that handler's progress back to before the refusal's day clears the refusal, and the handler then runs from that day on.
12. Damaged progress, or a date that an earlier version saved, is refused and never misread.
13. An older program builds unchanged and gives the same answers, and the progress that it has saved still loads. That covers one that rotates one contest, one that gives its handlers no time, and any that uses the names in README.md as it shows them. README.md has the only two exceptions.

## Other rules
**Ballots and calendars**
- Names, titles and lines are compared exactly, and may be empty texts. So two candidates who share a name need labels that differ.
- A rotating name can't also be among its contest's fixed lines. Fixed lines may repeat, and a name may be in several contests.
- Each contest is checked for a repeated title, then for having no lines, and then for a repeated name. If it repeats several names, the problem gives the first line, from the top, that repeats a rotating name.
- Two whole ballots are the same if they have the same titles in the same order, each with the same lines in the same order. Whether a line is fixed doesn't matter.
- Closures may be repeated or out of order. If the period ends before it starts, all of them are outside it.

**Handlers**
- A handler's time of 00:00 is the same as no time. If it's given several times, the last one counts.
- A skipped time may run on the next date. In Nuuk the clocks jump from 23:00 to midnight, so 23:30 runs at that midnight, for the day that has just ended.
- A time that the clocks show twice has passed from the first, so a start or a retry in the repeated hour doesn't wait for the second.
- If the clock jumps past the instant that a run is due, it starts within a minute. If it's set back before that instant, a retry waits for it again.
- The first retry comes after 1 s, and the delay doubles up to a minute, even past midnight.
- A panic in `report` ends the program. So does an action's panic in a shared value's `edit` method or an `atomic` block.
- A run that's cut short by a cancel or a deadline doesn't count as done. It isn't reported either, though one that then panics may be reported as a panic.
- The demo exits with 1, once every handler has finished, if any handler's last save failed.

**Saved progress**
- A repeated handler name is refused before any progress is. If several handlers' progress is wrong, the first in the list is named. Progress under a name that no handler has is ignored.
- A day has begun from its first instant, even if the clocks then fall back. The latest saved day has to have begun, even if it's now closed.
- Progress keeps a day that's closed after its run, so reopening it with the same number and order doesn't repeat that run. It also keeps an earlier election's days.
- Progress doesn't record the zone or a cutover's instant, so a change of zone doesn't make the schedule differ.
