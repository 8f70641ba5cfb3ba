// What a program that rotates one contest may already have written. A new field or case would stop
// it building, even a field with a default, so nothing here uses `..` or `else`.

import rotation {
  Calendar, Cutover, Handler, Mismatch, Outcome, Problem, Progress, RefusedProgress,
  RepeatedHandler, Rotation, Run, Stopped, is_advanced,
}
import ../samples { abc, day, moment, progress_of, zone_named }

fn changes(problem: Problem) -> Str {
  match problem {
    :no_candidates | :repeated_candidate(_) => "the base order"
    :no_open_days | :year_out_of_range(_) | :date_skipped_by_zone(_) => "the calendar"
  }
}

// Its claims may use the package's definitions.
pub spec fn is_trusted(
  rotation: Rotation,
  progress: Progress,
  refusal: RefusedProgress,
  now: Moment,
) -> Bool {
  rotation.accepts(progress, now)
    and not rotation.is_true_refusal(refusal, progress, now)
    and is_advanced(progress, none, [])
}

test "a problem and a refusal can be taken apart in full" {
  expect changes(:no_open_days) == "the calendar"

  refusal = RefusedProgress { handler: "log", run_again_from: day("2020-10-19"), reason: :both }
  RefusedProgress { handler, run_again_from: _, reason: _ } = refusal
  expect handler == "log"
}

test "a cutover and a run can be built, taken apart and printed" {
  at = moment("2020-10-19T00:00:00Z")
  cutover = Cutover { open_day: 1, date: day("2020-10-19"), at, order: ["A"] }
  Cutover { open_day: _, date: _, at: _, order } = cutover
  expect order == ["A"]

  run = Run { handler: "log", cutover, attempt: 1, outcome: :succeeded, progress: Progress.new() }
  Run { handler: _, cutover: _, attempt: _, outcome: _, progress } = run
  expect not progress.has(cutover)
  expect "{run}"
    == `Run { handler: "log", cutover: Cutover { open_day: 1, date: 2020-10-19, `
      + `at: 2020-10-19T00:00:00.000Z, order: ["A"] }, attempt: 1, outcome: succeeded, `
      + `progress: d73df29a {"ballots":{}} }`
}

fn check(run: Run) { expect run.cutover.order.size == 3 }

test "a handler's type doesn't have to be written" {
  Rotation.run_handlers(abc("UTC", "2020-10-19", "2020-10-20"), () => {
    handler = Handler.new("log", cutover => { _ = cutover.order })
    [handler]
  }, check)
}

test "the type that's written after Handler.new is its failure's" {
  abc("UTC", "2020-10-19", "2020-10-20").run_handlers(
    () => [
      Handler.new<Problem>("log", cutover => if cutover.open_day > 2 { fail Problem.no_open_days }),
    ],
    check,
  )
}

trait Audited { line(self) -> Text }

Run is Audited {
  fn line(self) -> Text { "{@handler} {@cutover.order}" }
}

Handler is Audited {
  fn line(self) -> Text { "handler {@name}" }
}

test "a run and a handler can be given a method" {
  abc("UTC", "2020-10-19", "2020-10-19").run_handlers(
    () => {
      handler = Handler.new("log", _ => {})
      expect handler.line() == "handler log"
      [handler]
    },
    run => { expect run.line() == `log ["A", "B", "C"]` },
  )
}

test "progress can be asked about a cutover that's frozen or boxed" {
  cutover = abc("UTC", "2020-10-19", "2020-10-19").cutovers[0]
  expect not Progress.new().has(Frozen.of(cutover))
  expect not Progress.new().has(Box.of(cutover))
}

// Each of the other types can have a line too, which an alias or a generic type can't in this form.
// Calendar and Progress have always been aliases.
Cutover is Audited {
  fn line(self) -> Text { "{@order}" }
}

Mismatch is Audited {
  fn line(self) -> Text { @name }
}

Outcome is Audited {
  fn line(self) -> Text { "{self}" }
}

Problem is Audited {
  fn line(self) -> Text { "{self}" }
}

RefusedProgress is Audited {
  fn line(self) -> Text { @handler }
}

RepeatedHandler is Audited {
  fn line(self) -> Text { @name }
}

Rotation is Audited {
  fn line(self) -> Text { "{@base_order}" }
}

Stopped is Audited {
  fn line(self) -> Text { "{self}" }
}

type EarlyCutover = Cutover where it.open_day <= 3

data Borrowed { cutover: read Cutover, frozen: read Frozen<Cutover> }

// A value is converted for a parameter of its own type, but not for a generic one.
test "however a cutover is kept, progress gives the same answer for it" {
  cutovers = abc("UTC", "2020-10-19", "2020-10-21").cutovers
  done = each(0..=3)
  progress = progress_of(cutovers[..done])
  for index, cutover in cutovers {
    early: EarlyCutover = cutover
    frozen = Frozen.of(cutover)
    borrowed = Borrowed { cutover, frozen }
    answers = [
      progress.has(frozen),
      progress.has(Box.of(cutover)),
      progress.has(Box.of(frozen)),
      progress.has(Frozen.of(Box.of(frozen))),
      progress.has(early),
      progress.has(Frozen.of(early)),
      progress.has(borrowed.cutover),
      progress.has(borrowed.frozen),
    ]

    expect answers.all(answer => answer == (index < done))
  }
}

test "every other call takes frozen values too" {
  first = day("2020-10-19")
  names: List<Text> = ["A", "B", "C"]
  rotation = Frozen.of(
    Rotation.new(
      Frozen.of(names),
      Frozen.of(Calendar { first, last: first }),
      Frozen.of(zone_named("UTC")),
    )
  )
  now = Frozen.of(moment("2020-10-19T12:00:00Z"))
  expect rotation.order_at(now) == names and rotation.calendar.is_open(Frozen.of(first))
  expect rotation.latest_cutover(now)?.date == first and rotation.cutovers_after(now).is_empty()

  var progress = Progress.parse(Frozen.of("{progress_of(rotation.cutovers)}")) else panic("damaged")
  progress.cut_back_before(Frozen.of(first))
  saved: Map<Text, Progress> = Map.of_pairs([("log", progress)])
  name: Text = "log"
  rotation.run_handlers(() => [Handler.new(Frozen.of(name), _ => {})], check, Frozen.of(saved))
}

// README.md says to write these, in place of the two forms that had to be given up.

test "where has can't work out its type, that can be written" {
  cutovers = abc("UTC", "2020-10-19", "2020-10-20").cutovers
  progress = progress_of(cutovers[..1])
  frozen: Frozen<Cutover>? = each(Frozen.of(cutovers[0]), none)
  expect progress.has<Cutover>(frozen else cutovers[1]) == (frozen is not none)

  is_done = Progress.has<Cutover>(progress, _)
  expect is_done(cutovers[0]) and not is_done(cutovers[1])

  boxed: Box<read Cutover> = Box.of(cutovers[0])
  expect progress.has<Cutover>(boxed)
}

trait Placed { at(self) -> Text }

Handler is Placed {
  fn at(self) -> Text { "{@name}'s desk" }
}

test "a program's own at can be called by its trait's name" {
  abc("UTC", "2020-10-19", "2020-10-19").run_handlers(() => {
    handler = Handler.new("log", _ => {}).at(6, 0)
    expect Placed.at(handler) == "log's desk"
    [handler]
  }, check)
}
