// Wrappers that are only here so that claims can name their calls. Claims can't name the calls of a
// parameter, a stored function or the tasks library, and one about Clock.now would cover the
// actions' calls too. Keep each to a single call, since only tests would notice anything more.

part of rotation

// Claims can't read a handler in a call, so its name and its time are passed too.
fn HandlerFor.act(self, name: Str, cutover: C, time: TimeOfDay?) fails Failure {
  proved require name == @name, time == @time

  @action(cutover)
}

fn tell<C, E>(report: fn(RunFor<C>) fails E, run: RunFor<C>) fails E { report(run) }

fn pause(delay: Duration) -> tasks.WaitEnd { tasks.sleep(delay) }

fn read_clock() -> Moment { Clock.now() }

fn is_canceled() -> Bool { tasks.is_canceled() }

fn act_isolated<C: DayStart>(handler: HandlerFor<C>, cutover: C) fails Failure | tasks.StopReport {
  tasks.isolated(() => handler.act(handler.name, cutover, handler.time))
}

fn ending_of<C: DayStart>(handler: HandlerFor<C>, cutover: C) -> tasks.Within<Outcome> {
  tasks.within(forever, () => outcome_of(handler, cutover))
}
