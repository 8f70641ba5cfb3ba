import clock { FakeClock }
import io
import rotation { Ballot, BallotCutover, BallotHandler, BallotRun, Progress, Stopped }
import sim
import system { FakeDisk, FakeLog, FakeStdout, FileOwner, OpenFile, Overwrite }
import tasks
import ../samples { abc, day, measure, moment, progress_of, whole_ballot, zone_named }
import ./handlers { log_ballot }
import ./saving { DamagedProgress }

with Fs, Disk, FileInfo, FileControl = FakeDisk.new(), Log = FakeLog.new(), Saves = Tally {}

const day_1 = "Mayor (Alvarez, Brooks, Chen, Write-in), Council (Diaz, Evans), Measure 1 (Yes, No)"
const day_2 = "Mayor (Brooks, Chen, Alvarez, Write-in), Council (Evans, Diaz), Measure 1 (Yes, No)"
const day_3 = "Mayor (Chen, Alvarez, Brooks, Write-in), Council (Diaz, Evans), Measure 1 (Yes, No)"
const day_4 = "Mayor (Alvarez, Brooks, Chen, Write-in), Council (Evans, Diaz), Measure 1 (Yes, No)"

const schedule = """
  In force on Saturday: {day_2}
  Outside the council district: Mayor (Brooks, Chen, Alvarez, Write-in), Measure 1 (Yes, No)
  From Sun 00:00 CDT: {day_3}
  From Mon 00:00 CST: {day_4}

  """

const log = """
  Day 1, 2024-10-31: {day_1}
  Day 2, 2024-11-01: {day_2}
  Day 3, 2024-11-03: {day_3}
  Day 4, 2024-11-04: {day_4}

  """

const preview = """
  Ballot for 2024-11-04

  Mayor
    Alvarez
    Brooks
    Chen
    Write-in

  Council
    Evans
    Diaz

  Measure 1
    Yes
    No

  """

fn output_of_main() -> Text {
  var stdout = FakeStdout.new()
  code = with Stdout, Console = edit stdout { main() }
  expect code == 0
  stdout.out.utf8_lossy()
}

test "the first run catches up, and the second has nothing left to do" {
  expect output_of_main() == schedule + log
  expect io.read_text("rotation-demo/preview.txt") == preview
  expect output_of_main() == schedule
}

test "only a run that succeeded is saved as progress" {
  io.make_folders("rotation-demo/progress")
  date = Date { year: 2024, month: 10, day: 31 }
  cutover = BallotCutover {
    open_day: 1,
    date,
    at: date.start_of_day(),
    ballot: Ballot { contests: [] },
  }

  outcome: rotation.Outcome = each(:failed("down"), :panicked)
  record(BallotRun { handler: "log", cutover, attempt: 1, outcome, progress: Progress.new() })
  expect load_progress(office_handlers).is_empty()

  progress = progress_of([cutover])
  record(BallotRun { handler: "log", cutover, attempt: 2, outcome: :succeeded, progress })
  expect load_progress(office_handlers).entry_list().map(entry => (entry.key, entry.value))
    == [("log", progress)]
}

test "a start carries on after the saved progress" {
  _ = output_of_main()
  var progress = copy load_progress(office_handlers)["log"]
  progress.cut_back_before(Date { year: 2024, month: 11, day: 4 })
  io.save("rotation-demo/progress/log", "{progress}")
  expect output_of_main() == schedule + "Day 4, 2024-11-04: {day_4}\n"
}

fn with_a_third_handler() -> List<BallotHandler> {
  office_handlers() + [BallotHandler.new("sites", cutover => Console.print("{cutover.date}"))]
}

test "a handler that's added to the list has its progress loaded, and repeats no day"
    with Stdout, Console = FakeStdout.new() {
  expect main() == 0
  for _ in 0..2 {
    new_election().run_handlers(with_a_third_handler, record, load_progress(with_a_third_handler))
  }

  expect Stdout.out.utf8_lossy() == schedule + log + "{dates.join("\n")}\n"
}

// Runs the demo with this as the log's progress, and none for the preview.
fn expect_to_refuse(progress: Str, message: Str) {
  Fs.files.clear()
  Fs.files["rotation-demo/progress/log"] = copy progress.bytes
  var stdout = FakeStdout.new()
  code = with Stdout, Console = edit stdout { main() }
  expect code == 1
  expect Log.lines.any(line => line.contains(message))
  expect stdout.out.utf8_lossy() == schedule
  expect Fs.files.keys() == ["rotation-demo/progress/log"]
}

test "a saved date, or damaged progress, is refused before any handler runs" {
  _ = output_of_main()
  good = io.read_text("rotation-demo/progress/log")
  damaged: Text = each("2024-11-04", "2024-11", "", good[..good.size / 2])
  expect_to_refuse(damaged, "the saved progress of log can't be read")
  expect load_progress(office_handlers) fails DamagedProgress { handler: "log" }
}

test "progress from another schedule is refused, with the day to run again from" {
  other = progress_of(abc("America/Chicago", "2024-10-31", "2024-11-04").cutovers)
  expect_to_refuse("{other}", "log has to run again from 2024-10-31")
}

test "progress from another ballot is refused, with the contests that differ" {
  calendar = Calendar { first: day("2024-10-31"), last: day("2024-10-31") }
  other = BallotRotation.new([measure()], calendar, zone_named("America/Chicago"))
  expect_to_refuse("{progress_of(other.cutovers)}", "These contests differ: Mayor; Council")
}

test "a line that can't be written isn't saved as logged" {
  var full = FakeStdout { lost: true }
  _ = with Stdout, Console = edit full { tasks.limit_waits(10s, () => main()) }
  expect load_progress(office_handlers).get("log") is none
}

test "a line that failed is written once there's room" with Stdout, Console = FakeStdout.new() {
  Stdout.write_unbuffered.answer_next(:failed(:full))
  expect main() == 0
  expect Stdout.out.utf8_lossy() == schedule + log
}

test "a closed pipe ends the demo, with the line still owed"
    with Stdout, Console = FakeStdout.new() {
  Stdout.write_unbuffered.answer_next(:failed(:closed))
  tasks.each_index(1, _ => { _ = main() })
  expect Stdout.out.utf8_lossy() == schedule
  expect load_progress(office_handlers).get("log") is none
}

// How often each file has been saved, or that's been tried.
shared port Saves = Tally { add, count }

type Tally { counts: Map<Text, Int> = Map() }

fn Tally.add(edit self, file: Str) { @counts.increment(file) }

fn Tally.count(self, file: Str) -> Int { @counts.get(file) else 0 }

// Passes each save on to the fake disk, except those in `failing`. That has a file's name, and
// which of its saves fails, counting from 1. Each takes `delay`, and is lost if that's cut short.
type UnsteadyDisk { failing: List<(Text, Int)> = [], delay: Duration = 0s }

fn UnsteadyDisk.refuses(self, name: [u8]) -> Bool {
  file = name.utf8_lossy()
  Saves.add(file)
  @failing.has((file, Saves.count(file)))
}

UnsteadyDisk is Disk {
  fn draft(self, folder: OpenFile, name: [u8], overwrite: Overwrite, mode: Int?) -> Disk.draft {
    if @refuses(name) { :failed(:full) } else { Disk.draft(folder, name, overwrite, mode) }
  }

  fn draft_like(
    self,
    folder: OpenFile,
    name: [u8],
    overwrite: Overwrite,
    like: OpenFile,
    owner: FileOwner,
  ) -> Disk.draft_like {
    if @refuses(name) { return :failed(:full) }
    Disk.draft_like(folder, name, overwrite, like, owner)
  }

  fn publish(self, draft: OpenFile, even_if_canceled: Bool, stays_open: Bool) -> Disk.publish {
    :woke = tasks.sleep(@delay) else return :canceled
    Disk.publish(draft, even_if_canceled, stays_open)
  }

  forward open,
    open_like,
    open_to_change,
    open_above,
    save_target,
    draft_in_turn,
    create_to_replace,
    copy_range,
    read_at,
    read_at_yielding,
    write_at,
    sync,
    sync_yielding,
    resize,
    reserve,
    truncate_and_reopen,
    size,
    stat_file,
    lock,
    is_locked,
    sync_parent,
    unlink,
    keep_open,
    free_space,
    close,
    real_path
}

// What one start of the demo did. `previews` is how many it wrote.
data Start { code: Int, output: Text, previews: Int, logged: List<Text> }

fn start_with(failing: List<(Text, Int)>) -> Start {
  Log.lines.clear()
  var stdout = FakeStdout.new()
  with Saves = Tally {}, Disk = UnsteadyDisk { failing } {
    code = with Stdout, Console = edit stdout { main() }
    Start {
      code,
      output: stdout.out.utf8_lossy(),
      previews: Saves.count("preview.txt"),
      logged: Log.lines,
    }
  }
}

const dates: List<Text> = ["2024-10-31", "2024-11-01", "2024-11-03", "2024-11-04"]

fn Start.failed_saves(self, handler: Str) -> List<Text> {
  @logged.filter_map(line => {
    try dates.first_where(
      date => line.starts_with("couldn't save the progress of {handler} for {date}: ")
    )
  })
}

test "if none of the log's saves work, both handlers finish, and then the demo fails" {
  first = start_with([("log", 1), ("log", 2), ("log", 3), ("log", 4)])
  expect io.read_text("rotation-demo/preview.txt") == preview
  expect first.output == schedule + log and first.previews == 4
  expect first.failed_saves("log") == dates and first.failed_saves("preview").is_empty()
  expect first.code == 1
  expect start_with([]) == Start { code: 0, output: schedule + log, previews: 0, logged: [] }
}

test "a failed save is logged, and the next good one makes up for it" {
  first = start_with([("log", 2)])
  expect first.output == schedule + log and first.previews == 4
  expect first.failed_saves("log") == ["2024-11-01"] and first.logged.size == 1
  expect first.code == 0
  expect start_with([]) == Start { code: 0, output: schedule, previews: 0, logged: [] }
}

// Returns any of a handler's four saves, as those that are to fail.
fn some_saves() -> List<Int> { [1, 2, 3, 4].filter(_ => each(false, true)) }

fn last_good_save(failing: [Int]) -> Int { [1, 2, 3, 4].last_where(n => not failing.has(n)) else 0 }

test "whichever saves fail, every run happens, and only those after the last good save are repeated" {
  logs = some_saves()
  previews = some_saves()
  first = start_with(logs.map(n => ("log", n)) + previews.map(n => ("preview", n)))
  expect first.output == schedule + log and first.previews == 4
  expect io.read_text("rotation-demo/preview.txt") == preview
  expect first.failed_saves("log") == logs.map(n => dates[n - 1])
  expect first.failed_saves("preview") == previews.map(n => dates[n - 1])
  expect first.code == if logs.has(4) or previews.has(4) { 1 } else { 0 }

  expect start_with([]) == Start {
    code: 0,
    output: schedule + log.lines()[last_good_save(logs)..].map(line => "{line}\n").join(""),
    previews: 4 - last_good_save(previews),
    logged: [],
  }
}

const noon = moment("2026-10-30T12:00:00-05:00")

type Stop = deadline | cancel

// Starts a handler whose action can't be cut off, and stops it after 1 s. It saves as the demo
// does.
fn stop_during(action: Duration, save: Duration, stop: Stop) {
  io.make_folders("rotation-demo/progress")
  with Disk = UnsteadyDisk { delay: save } {
    if stop is :deadline {
      expect tasks.limit_waits(1s, () => run_shielded(action)) fails Stopped {}
    } else {
      expect tasks.cancel_when(
        () => run_shielded(action),
        () => { _ = tasks.sleep(1s) },
      ) fails Stopped {}
    }
  }
}

fn run_shielded(time: Duration) {
  whole_ballot().run_handlers(
    () => [BallotHandler.new("log", _ => { _ = tasks.uncanceled(1m, () => tasks.sleep(time)) })],
    record,
  )
}

test "a run that ends long after a stop is saved, and a restart carries on after it"
    with Clock = FakeClock { ms: noon.ms() } {
  stop_during(each(4s, 7s, 20s), 1s, each(Stop.all))
  expect load_progress(office_handlers).get("log") == progress_of(whole_ballot().cutovers[..1])

  with Stdout, Console = FakeStdout.new() {
    whole_ballot().run_handlers(
      () => [BallotHandler.new("log", log_ballot)],
      record,
      load_progress(office_handlers),
    )
    expect Stdout.out.utf8_lossy().starts_with("Day 2, 2026-10-30")
  }
}

test "however long before or after a stop it begins, a save gets 5 s, and one that hangs is cut off"
    with Clock = FakeClock { ms: noon.ms() } {
  sim.set_max_delay(0ms)
  action = 250ms + 500ms * each(0..20)
  save = each(1s, 4999ms, forever)
  stop_during(action, save, each(Stop.all))
  if save == forever {
    expect Clock.now() == noon + max(action, 1s) + 5s
    expect load_progress(office_handlers).is_empty()
    expect Log.lines.any(
      line => line.starts_with("couldn't save the progress of log for 2026-10-29")
    )
  } else {
    expect Clock.now() == noon + action + save
    expect load_progress(office_handlers).get("log") == progress_of(whole_ballot().cutovers[..1])
    expect Log.lines.is_empty()
  }
}

test "without a stop, a save can take longer than 5 s" {
  code = with Disk = UnsteadyDisk { delay: 20s }, Stdout, Console = FakeStdout.new() { main() }
  expect code == 0 and Log.lines.is_empty()
  expect output_of_main() == schedule
}
