#!/bin/sh
# Builds and runs README.md's examples and the demo. With --added, that's in a project of its own
# that has added the package, as an office's would. slow/added.sh does that.
set -eu

package=$PWD
mkdir -p tmp
if [ "${1-}" = --added ]; then
  office=$(mktemp -d)
  name=elections/rotation
else
  office=$(mktemp -d "$package/tmp/office_XXXXXX")
  name=rotation
fi

trap 'rm -rf "$office"' EXIT
cd "$office"
if [ $name = elections/rotation ]; then
  head -n 1 "$package/package.stet" > package.stet
  stet add "$package" $name > added 2>&1 || grep -q "it's installed" added
  echo "  may use Clock, Timer, tasks, clock.sleep_until" >> package.stet
fi

# Prints the example in README.md that has this text.
example() {
  awk -v text="$1" '
    /```stet/ { block = ""; next }
    /```/ { if (index(block, text)) { printf "%s", block; found = 1 } }
    { block = block $0 "\n" }
    END { exit !found }
  ' "$package/README.md"
}

# Runs the program that's on standard input, which has to succeed, and keeps its output and its log.
run() {
  sed "s|^import elections/rotation|import $name|" > program.stet
  stet build program.stet --dev -o program > log 2>&1 && ./program > output 2> log || {
    cat log
    exit 1
  }
}

expect_file() { printf '%b' "$2" | diff - "$1"; }

example "fn main" > first.stet
sed 's|^import rotation|import elections/rotation|' "$package/demo/main.stet" > demo.stet
for module in handlers report saving; do
  sed "s|^import rotation|import $name|" "$package/demo/$module.stet" > $module.stet
done

# Both warn of each closure that has the wrong year, and of no other.
mistyped='closed: [Date { year: 2025, month: 11, day: 2 }, Date { year: 2023, month: 11, day: 2 }]'
warning="is outside the voting period, so it closes nothing"
for source in first.stet demo.stet; do
  run < $source
  expect_file log ""

  rm -rf rotation-demo
  sed "s/closed: \[.*\]/$mistyped/" $source | run
  expect_file log "warning: the closure 2023-11-02 $warning\nwarning: the closure 2025-11-02 $warning\n"
done

# The other examples, in a program for the election from October 29 to November 2, 2024. Its main is
# on standard input.
run_with_examples() {
  {
    cat << 'END'
import elections/rotation {
  BallotCutover, BallotHandler, BallotRotation, BallotRun, Calendar, Contest, Progress,
  RefusedBallotProgress,
}
import io
import tasks
import time { Date }
import tzdata
import ./saving { folder }

fn load_progress() -> Map<Text, Progress> {
  saving.load_progress(() => [BallotHandler.new("preview", write_preview)])
}

fn new_election() -> BallotRotation {
  calendar = Calendar {
    first: Date { year: 2024, month: 10, day: 29 },
    last: Date { year: 2024, month: 11, day: 2 },
    closed: [Date { year: 2024, month: 10, day: 31 }],
  }

  zone = tzdata.load("America/Chicago") else panic("tzdata has Chicago")
  BallotRotation.new([Contest { title: "Mayor", base_order: ["A", "B", "C"] }], calendar, zone)
}

fn write_preview(cutover: BallotCutover) { io.write_stdout("preview {cutover.date.day}\n") }

fn notify_sites(cutover: BallotCutover) { io.write_stdout("sites {cutover.date.day}\n") }
END
    example "fn record"
    cat
  } | run
}

# None of the saves for "sites" work, since a folder is in the way.
rm -rf rotation-demo
mkdir -p rotation-demo/progress/sites
run_with_examples << END
pub fn limited() -> BallotHandler {
$(example "tasks.within")
}

pub fn approve(election: BallotRotation, handlers: scope fn() -> List<BallotHandler>, is_approved: Bool) {
$(example "is_approved" | sed 's/^./  &/')
}

fn main() {
  election = new_election()
$(example ".at(6, 0)" | sed 's/^./  &/')
}
END
sort output > runs
expect_file runs "preview 1\npreview 2\npreview 29\npreview 30\nsites 1\nsites 2\nsites 29\nsites 30\n"
sed -n "s/^couldn't save the progress of \([^:]*\):.*/\1/p" log > unsaved
expect_file unsaved "sites for 2024-10-29\nsites for 2024-10-30\nsites for 2024-11-01\nsites for 2024-11-02\n"
grep -q 2024-11-02 rotation-demo/progress/preview

# README.md saves just as the demo does, so demo/main.tests covers both.
save_progress() { sed -n 's/^pub //; /^fn save_progress/,/^}/p'; }
save_progress < saving.stet > saving
example "fn save_progress" | save_progress | diff saving -

# A run that ends 6 s after a stop is saved, on the real clock.
rm -r rotation-demo/progress/*
run_with_examples << 'END'
fn shielded(_cutover: BallotCutover) { _ = tasks.uncanceled(30s, () => tasks.sleep(7s)) }

fn main() {
  election = new_election()
  tasks.limit_waits(
    1s,
    () => election.run_handlers(() => [BallotHandler.new("preview", shielded)], record),
  ) catch rotation.Stopped {} {
    saved = load_progress()
    election.run_handlers(() => [BallotHandler.new("preview", write_preview)], record, saved)
  }
}
END
expect_file output "preview 30\npreview 1\npreview 2\n"

# As README.md says, Stet itself logs that the report's own time ran out.
sed '/^cleanup failed: .* it ran out of time/d' log > rest
expect_file rest ""

# A program from before whole ballots, which gives runs a method.
run << 'END'
import elections/rotation { Calendar, Handler, Rotation, Run }
import time { Date }
import tzdata

trait Audited { line(self) -> Text }

Run is Audited { fn line(self) -> Text { "{@handler} {@cutover.order}" } }

fn main() {
  day = Date { year: 2024, month: 10, day: 31 }
  zone = tzdata.load("America/Chicago") else panic("tzdata has Chicago")
  Rotation.new(["A", "B"], Calendar { first: day, last: day }, zone)
    .run_handlers(() => [Handler.new("log", _ => {})], run => Console.print(run.line()))
}
END
expect_file output 'log ["A", "B"]\n'
