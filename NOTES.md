# Notes

## Open questions
- **Which way does the order rotate?** The spec doesn't say. Here the first name goes to the bottom, and the rest move up: ABC, BCA, CAB.
- **Which midnights are cutovers?** Here, the one that starts each open day. That includes the first open day, whose order is the base order, so that handlers can publish it. A closed day has no cutover, and no handler runs for it.
- **What's in force when the polls aren't open?** Here, the base order before the first open day, and otherwise the order of the latest open day, even after the last one.

## Rules that must always hold
1. On the k-th open day, the ballot has the base order rotated by k − 1 positions.
2. Every ballot has every candidate exactly once.
3. A closed day never changes the order.
4. Each open day has exactly one cutover, at its first local instant, whatever the clocks do. No shift is skipped, repeated or undone.
5. Every handler runs for every cutover, in date order, and never early.
6. A failed run is retried until it succeeds, before that handler runs for any later cutover.

## Other rules
- A base order is refused if it's empty or has a name twice. Names are compared exactly, so two candidates who share one need labels that differ.
- A calendar is refused if it has no open day, or has one outside the years 1 to 9998, where the time zone library's guarantees end.
- An open day that the zone skips altogether, as Samoa skipped 2011-12-30, is refused. The office has to list it as closed.
- Closures may be repeated or out of order, and those outside the period are ignored.
- Retries never give up. The first comes after 1 s, and the delay doubles up to a minute. A panic counts as a failed run.
- A handler that's failing or waiting holds up only its own later runs. They all share one thread, so one that's computing holds up the others until it waits, ends or calls `tasks.yield_now()`.
- If the clock jumps past a cutover, its runs start within a minute. If it's set back before one, a retry waits for that cutover again.
- A run that's cut short by a cancel or a deadline isn't reported, and doesn't count as done.
- Handlers' names have to differ, since their progress is saved by name.
- A handler skips every cutover up to its saved date. So a past day that's reopened in the calendar gets no run from a handler that's already beyond it.
