// Five handlers catch up on 45 days of a ballot with 100 contests, each saving its progress to a
// real file after every run. They then restart from those files.

import io
import rotation {
  BallotHandler, BallotRotation, BallotRun, Calendar, Contest, Progress, RefusedBallotProgress,
}
import time { Date }
import tzdata

const folder: Path = "tmp/large-ballot"
const names: List<Text> = ["preview", "sites", "log", "web", "audit"]
const first_day = Date { year: 2024, month: 9, day: 21 }

shared port Office = Counter { call, count }

default Office = Counter {}

type Counter { runs: Int = 0 }

fn Counter.call(edit self) { @runs += 1 }

fn Counter.count(self) -> Int { @runs }

fn label(number: Int) -> Text {
  if number % 5 == 4 { "\"Pepe\" Núñez,\nJr. {number}" } else { "Name {number}" }
}

fn contest(number: Int) -> Contest {
  Contest { title: label(number), base_order: List.filled_by(20, label), fixed_lines: ["Write-in"] }
}

fn record(run: BallotRun) { io.save("{folder}/{run.handler}", "{run.progress}") }

fn load_progress() -> Map<Text, Progress> {
  Map.of(names, name => {
    (name, Progress.parse(io.read("{folder}/{name}")) else panic("{name} didn't read back"))
  })
}

fn start(contests: List<Contest>, saved: Map<Text, Progress>) {
  calendar = Calendar { first: first_day, last: Date { year: 2024, month: 11, day: 4 } }
  zone = tzdata.load("America/Chicago") else panic("tzdata has Chicago")
  BallotRotation.new(contests, calendar, zone).run_handlers(
    () => names.map(name => BallotHandler.new(name, _ => Office.call())),
    record,
    saved,
  )
}

fn main() {
  io.make_folders(folder)
  var contests = List.filled_by(100, contest)

  began = Clock.monotonic()
  start(contests, Map())
  took = Clock.monotonic() - began
  Console.print("caught up in {took}")
  if took >= 10s { panic("catching up took {took}") }

  saved = load_progress()
  for name in names { io.remove("{folder}/{name}") }
  start(contests, saved)

  contests[99].base_order.swap(3, 4)
  start(contests, saved) catch RefusedBallotProgress(refusal) {
    if refusal.run_again_from != first_day or refusal.titles != [contests[99].title] {
      panic("the refusal was: {refusal}")
    }

    if Office.count() != 5 * 45 { panic("there were {Office.count()} runs") }
    return
  }

  panic("a changed ballot was accepted")
}
