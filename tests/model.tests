// Compares run_handlers with a timetable that's worked out by hand, at the size of a real election
// and beyond. Each action signs its calls itself, so they can't be credited to another handler.

import clock { FakeClock }
import rotation {
  BallotCutover, BallotHandler, BallotRotation, Calendar, Contest, Handler, Outcome, Progress,
  RefusedProgress, Rotation,
}
import tasks
import time { Hour, MinuteOrSecond, TimeOfDay }
import zone { LocalTime, Zone }
import ../samples { council, day, measure, moment, progress_of, zone_named }
import ./office { AnyCutover, AnyRun, Down, Office, Records, log_call }

type OpenDay = Int where 0 <= it <= 45
type Failures = Int where 0 <= it <= 100_000
type Hours = Int where 0 <= it <= 2_000

// How one handler behaves. On `bad_day` it fails `failures` times, and on `slow_day` each run takes
// `hours`. It's already done through `saved_day`. There's no open day 0, so that means never.
// `time` is its hour and minute, if it has any.
data Plan {
  saved_day: OpenDay = 0,
  bad_day: OpenDay = 0,
  failures: Failures = 0,
  slow_day: OpenDay = 0,
  hours: Hours = 0,
  time: (Hour, MinuteOrSecond)? = none,
}

// The calls that one handler's action got, and the runs that were reported under its name. Times
// are in seconds, since the simulator's clock gains a millisecond every few thousand task switches.
data History {
  calls: List<(BallotCutover, Int)> = [],
  runs: List<(BallotCutover, Int, Outcome)> = [],
}

fn history_of(name: Str) -> History {
  History {
    calls: Office.calls(name).map(call => (call.cutover, call.at.seconds())),
    runs: Office.runs(name).map(run => (run.cutover, run.attempt, run.outcome)),
  }
}

// Unlike the office's `record`, this keeps only the last day's progress, since copying it for each
// day of ten years would be slow.
fn record_briefly(given: any AnyRun, last_day: Int) {
  var run = given.as_ballot_run()
  progress = replace(edit run.progress, Progress.new())
  if run.cutover.open_day == last_day { Office.save(run.handler, "{progress}") }
  Office.add_run(run)
}

const eve = moment("2027-10-03T12:00:00-05:00")

with Office = Records {}, Clock = FakeClock { ms: eve.ms() }

// The clocks fall back on the 33rd of its 45 open days.
fn forty_five_days() -> Rotation {
  calendar = Calendar {
    first: day("2027-10-04"),
    last: day("2027-11-20"),
    closed: ["2027-10-11", "2027-10-31", "2027-11-11"].map(day),
  }

  Rotation.new(List.filled_by(12, n => "Candidate {n}"), calendar, zone_named("America/Chicago"))
}

fn follow(plan: Plan, name: Str, cutover: BallotCutover) {
  _ = log_call(name, cutover)
  tries = Office.tries(name, cutover.open_day)
  if cutover.open_day == plan.slow_day { _ = tasks.sleep(1h * plan.hours) }
  if cutover.open_day == plan.bad_day and tries <= plan.failures { fail Down {} }
}

fn handler_for(name: Str, plan: Plan) -> Handler {
  handler = Handler.new(name, cutover => follow(plan, name, cutover.as_ballot()))
  if plan.time is some((hour, minute)) { handler.at(hour, minute) } else { handler }
}

// When the clocks first show the plan's time on the cutover's day.
fn planned_start(plan: Plan, cutover: BallotCutover, zone: Zone) -> Moment {
  (hour, minute) = plan.time else return cutover.at
  wall = LocalTime { date: cutover.date, time: TimeOfDay { hour, minute, second: 0, ms: 0 } }
  match zone.to_moment(wall) {
    :unique(first) | :ambiguous(first, _) => first
    :skipped(..) => panic("the election's clocks skip no time")
  }
}

const first_delays: List<Duration> = [1s, 2s, 4s, 8s, 16s, 32s]

// What should happen to one handler. That doesn't depend on the others.
fn timetable(plan: Plan, cutovers: [BallotCutover], zone: Zone, start: Moment) -> History {
  var history = History {}, now = start
  for cutover in cutovers[plan.saved_day..] {
    now = max(now, planned_start(plan, cutover, zone))
    failures = if cutover.open_day == plan.bad_day { plan.failures } else { 0 }
    for attempt in 1..=failures + 1 {
      history.calls.push((cutover, now.seconds()))
      if cutover.open_day == plan.slow_day { now += 1h * plan.hours }
      outcome: Outcome = if attempt <= failures { :failed("the site is down") } else { :succeeded }
      history.runs.push((cutover, attempt, outcome))
      if attempt <= failures { now += first_delays.get(attempt - 1) else 1m }
    }
  }

  history
}

// A handler that owed any run ends by reporting the whole schedule as its progress.
fn expect_final_progress(names: [Text], plans: [Plan], days: Int, finished: Progress) {
  reported = Office.saved()
  for n, plan in plans {
    expect reported.get(names[n]) == if plan.saved_day < days { finished } else { none }
  }
}

fn run_plans(rotation: Rotation, names: [Text], plans: [Plan], saved: Map<Text, Progress>) {
  rotation.run_handlers(
    () => List.filled_by(plans.size, n => handler_for(names[n], plans[n])),
    run => record_briefly(run, rotation.cutovers.size),
    saved,
  )
}

fn expect_timetable(rotation: Rotation, take plans: List<Plan>) {
  names = List.filled_by(plans.size, n => "handler {n}")
  var saved = Map<Text, Progress>()
  for n, plan in plans {
    if plan.saved_day > 0 {
      saved[names[n]] = progress_of(rotation.cutovers[..plan.saved_day])
    }
  }

  // Each handler that's ahead of the clock is refused in turn, until it's cut back.
  start = Clock.now()
  begun = rotation.cutovers.count(cutover => cutover.at <= start)
  for n in 0..plans.size {
    if plans[n].saved_day <= begun { continue }
    plans[n].saved_day = max(0, begun - 1)
    run_again_from = rotation.cutovers[plans[n].saved_day].date
    refusal = RefusedProgress { handler: names[n], run_again_from, reason: :ahead_of_clock }
    expect run_plans(rotation, names, plans, saved) fails RefusedProgress(refusal)
    saved[names[n]].cut_back_before(run_again_from)
  }

  expect run_plans(rotation, names, plans, saved) succeeds

  cutovers = rotation.cutovers.map(cutover => cutover.as_ballot())
  for n, plan in plans {
    expect history_of(names[n]) == timetable(plan, cutovers, rotation.zone, start)
  }

  expect_final_progress(names, plans, cutovers.size, progress_of(rotation.cutovers))
}

test "a dozen handlers each keep to their own timetable for 45 days" {
  expect forty_five_days().cutovers.size == 45
  Clock.ms = forty_five_days().cutovers[3].at.ms()
  expect_timetable(
    forty_five_days(),
    List.filled_by(12, n => Plan {
      saved_day: n % 5,
      bad_day: 45 - 3 * n,
      failures: n,
      slow_day: 4 * n,
      hours: 5 * n,
    }),
  )
}

test "so does a handler for each hour of the day, beside one that has no time" {
  Clock.ms = (forty_five_days().cutovers[30].at + 12h).ms()
  expect_timetable(
    forty_five_days(),
    [Plan {}] + List.filled_by(24, n => Plan {
      saved_day: 28 + n % 4,
      bad_day: 32 + n % 3,
      failures: 5 * n,
      slow_day: 32 + n % 5,
      hours: 2 * n,
      time: (n, 59 - n),
    }),
  )
}

test "a thousand handlers run on time while a thousand before them are stuck" {
  Clock.ms = forty_five_days().cutovers[43].at.ms()
  stuck = List.filled(1_000, Plan { saved_day: 43, slow_day: 44, hours: 30 })
  expect_timetable(forty_five_days(), stuck + List.filled(1_000, Plan { saved_day: 43 }))
}

test "a calendar of ten years has no day that's skipped" {
  calendar = Calendar { first: day("2017-10-04"), last: day("2027-10-04") }
  rotation = Rotation.new(["A", "B", "C"], calendar, zone_named("America/Chicago"))
  expect_timetable(rotation, [Plan {}])
}

test "retries outlast an outage that's longer than the election" {
  set_time_limit(120s)
  expect_timetable(forty_five_days(), [Plan { bad_day: 1, failures: 100_000 }])
  expect Clock.now() > eve + 24h * 69
}

test "a run can take longer than the election" {
  expect_timetable(forty_five_days(), [Plan { slow_day: 1, hours: 2_000 }])
}

test "with no handlers, or none that owes a run, it returns at once" {
  last_midnight = forty_five_days().cutovers[44].at
  Clock.ms = last_midnight.ms()
  expect_timetable(forty_five_days(), List.filled(each(0, 5), Plan { saved_day: 45 }))
  expect Clock.now() == last_midnight
}

// Long outages and long runs are tested above, and would make each of these cases slow.
type ShortPlan = Plan where it.failures <= 10 and it.hours <= 60
type ShortPlans = List<ShortPlan> where it.size <= 6
type DaysLate = Int where 0 <= it <= 50

test "any handlers keep to their timetables, however late they start" (
  plans: ShortPlans,
  days_late: DaysLate,
) {
  Clock.ms = (eve + 24h * days_late).ms()
  expect_timetable(forty_five_days(), plans)
}

fn ballot_handler_for(name: Str, plan: Plan) -> BallotHandler {
  handler = BallotHandler.new(name, cutover => follow(plan, name, cutover))
  if plan.time is some((hour, minute)) { handler.at(hour, minute) } else { handler }
}

test "a whole ballot's handlers keep to the same timetables" (
  plans: ShortPlans,
  days_late: DaysLate,
) {
  Clock.ms = (eve + 24h * days_late).ms()
  one = forty_five_days()
  contests: List<Contest> = [
    Contest { title: "Mayor", base_order: one.base_order },
    council(),
    measure(),
  ]
  rotation = BallotRotation.new(contests, one.calendar, one.zone)

  start = Clock.now()
  begun = rotation.cutovers.count(cutover => cutover.at <= start)
  in_the_past = plans.map(plan => Plan { ..plan, saved_day: min(plan.saved_day, begun) })
  names = List.filled_by(plans.size, n => "handler {n}")
  var saved = Map<Text, Progress>()
  for n, plan in in_the_past {
    saved[names[n]] = progress_of(rotation.cutovers[..plan.saved_day])
  }

  rotation.run_handlers(
    () => List.filled_by(plans.size, n => ballot_handler_for(names[n], plans[n])),
    run => record_briefly(run, 45),
    saved,
  )

  for n, plan in in_the_past {
    expect history_of(names[n]) == timetable(plan, rotation.cutovers, rotation.zone, start)
  }

  expect_final_progress(names, in_the_past, 45, progress_of(rotation.cutovers))
}
