# Notes

## Open questions
- **Which way does the order rotate?** The spec doesn't say. Here the first name goes to the bottom, and the rest move up: ABC, BCA, CAB.
- **Which midnights are cutovers?** Here, the one that starts each open day. That includes the first open day, whose order is the base order, so that handlers can publish it. A closed day has no cutover, and no handler runs for it.
- **What's in force when the polls aren't open?** Here, the base order before the first open day, and otherwise the order of the latest open day, even after the last one.
- **Should handlers run again when a correction changes an order that they've already published?** Here they don't, since only a date is saved. If day 2 is closed after day 3's cutover, the order in force becomes BCA, while the previews still show CAB, with no warning. Reopening a past day or changing the base order does the same. The alternative is to save the order too, and then run the handler again or refuse to start.
- **Should a saved date in the future be refused?** Here it's trusted. So if a wrong clock once ran the handlers ahead, they skip those days when they really come. Refusing it would also block a restart just after the clock was set back across midnight.
- **Should a run have a time limit?** Here it has none. An action that hangs is never retried or reported, and one that loops without waiting stops every handler. The alternative is a limit that the office sets, after which the run counts as failed.

## Rules that must always hold
1. On the k-th open day, the ballot has the base order rotated by k − 1 positions.
2. Every ballot has every candidate exactly once.
3. A closed day never changes the order.
4. Each open day has exactly one cutover, at its first local instant, whatever the clocks do. No shift is skipped, repeated or undone.
5. Every handler runs for every cutover, in date order, and never early.
6. A failed run is retried until it succeeds, before that handler runs for any later cutover.

## Other rules
- A base order is refused if it's empty or has a name twice. Names are compared exactly, so two candidates who share one need labels that differ.
- A calendar is refused if it has no open day, or has one outside the years 1 to 9998, where the time zone library's guarantees end.
- An open day that the zone skips altogether, as Samoa skipped 2011-12-30, is refused. The office has to list it as closed.
- Closures may be repeated or out of order, and those outside the period are ignored.
- Retries never give up. The first comes after 1 s, and the delay doubles up to a minute. An action's panic counts as a failed run, unless it's in a shared value's `edit` method or an `atomic` block. That ends the program, and so does a panic in `report`.
- A handler that's failing or waiting holds up only its own later runs. They all share one thread, so one that's computing holds up the others until it waits, ends or calls `tasks.yield_now()`.
- If the clock jumps past a cutover, its runs start within a minute. If it's set back before one, a retry waits for that cutover again.
- A run that's cut short by a cancel or a deadline doesn't count as done. It isn't reported either, though one that then panics may be reported as a panic.
- Handlers' names have to differ, since their progress is saved by name.
- A handler skips every cutover up to its saved date. So a past day that's reopened in the calendar gets no run from a handler that's already beyond it.
