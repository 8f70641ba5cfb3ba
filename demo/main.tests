import system { FakeDisk, FakeLog, FakeStdout }
import tasks
import ../samples { abc, progress_of }

with Fs, Disk, FileInfo, FileControl = FakeDisk.new(), Log = FakeLog.new()

const schedule = """
  In force on Saturday: Brooks, Chen, Alvarez
  From Sun 00:00 CDT: Chen, Alvarez, Brooks
  From Mon 00:00 CST: Alvarez, Brooks, Chen

  """

const log = """
  Day 1, 2024-10-31: Alvarez, Brooks, Chen
  Day 2, 2024-11-01: Brooks, Chen, Alvarez
  Day 3, 2024-11-03: Chen, Alvarez, Brooks
  Day 4, 2024-11-04: Alvarez, Brooks, Chen

  """

fn output_of_main() -> Text {
  var stdout = FakeStdout.new()
  code = with Stdout, Console = edit stdout { main() }
  expect code == 0
  stdout.out.utf8_lossy()
}

test "the first run catches up, and the second has nothing left to do" {
  expect output_of_main() == schedule + log
  expect io.read_text("rotation-demo/preview.txt")
    == "Ballot for 2024-11-04\nAlvarez\nBrooks\nChen\n"
  expect output_of_main() == schedule
}

test "only a run that succeeded is saved as progress" {
  io.make_folders("rotation-demo/progress")
  date = Date { year: 2024, month: 10, day: 31 }
  cutover = Cutover { open_day: 1, date, at: date.start_of_day(), order: ["Alvarez"] }
  outcome: rotation.Outcome = each(:failed("down"), :panicked)
  record(Run { handler: "log", cutover, attempt: 1, outcome, progress: Progress.new() })
  expect load_progress().is_empty()

  progress = progress_of([cutover])
  record(Run { handler: "log", cutover, attempt: 2, outcome: :succeeded, progress })
  expect load_progress().entry_list().map(entry => (entry.key, entry.value)) == [("log", progress)]
}

test "a start carries on after the saved progress" {
  _ = output_of_main()
  var progress = copy load_progress()["log"]
  progress.cut_back_before(Date { year: 2024, month: 11, day: 4 })
  io.save("rotation-demo/progress/log", "{progress}")
  expect output_of_main() == schedule + "Day 4, 2024-11-04: Alvarez, Brooks, Chen\n"
}

// Runs the demo with this as the log's progress, and none for the preview.
fn expect_to_refuse(progress: Str, message: Str) {
  Fs.files.clear()
  Fs.files["rotation-demo/progress/log"] = copy progress.bytes
  var stdout = FakeStdout.new()
  code = with Stdout, Console = edit stdout { main() }
  expect code == 1
  expect Log.lines.any(line => line.contains(message))
  expect stdout.out.utf8_lossy() == schedule
  expect Fs.files.keys() == ["rotation-demo/progress/log"]
}

test "a saved date, or damaged progress, is refused before any handler runs" {
  _ = output_of_main()
  good = io.read_text("rotation-demo/progress/log")
  damaged: Text = each("2024-11-04", "2024-11", "", good[..good.size / 2])
  expect_to_refuse(damaged, "the saved progress of log can't be read")
  expect load_progress() fails DamagedProgress { handler: "log" }
}

test "progress from another schedule is refused, with the day to run again from" {
  other = progress_of(abc("America/Chicago", "2024-10-31", "2024-11-04").cutovers)
  expect_to_refuse("{other}", "log has to run again from 2024-10-31")
}

test "a line that can't be written isn't saved as logged" {
  var full = FakeStdout { lost: true }
  _ = with Stdout, Console = edit full { tasks.limit_waits(10s, () => main()) }
  expect load_progress().get("log") is none
}

test "a line that failed is written once there's room" with Stdout, Console = FakeStdout.new() {
  Stdout.write_unbuffered.answer_next(:failed(:full))
  expect main() == 0
  expect Stdout.out.utf8_lossy() == schedule + log
}

test "a closed pipe ends the demo, with the line still owed"
    with Stdout, Console = FakeStdout.new() {
  Stdout.write_unbuffered.answer_next(:failed(:closed))
  tasks.each_index(1, _ => { _ = main() })
  expect Stdout.out.utf8_lossy() == schedule
  expect load_progress().get("log") is none
}
