#!/bin/sh
# Builds and runs README.md's examples and the demo as an office would, in a project of its own that
# has added the package.
set -eu

package=$PWD
office=$(mktemp -d)
trap 'rm -rf "$office"' EXIT
cd "$office"
head -n 1 "$package/package.stet" > package.stet
stet add "$package" elections/rotation > added 2>&1 || grep -q "it's installed" added
echo "  may use Clock, Timer, tasks, clock.sleep_until" >> package.stet

# Prints the example in README.md that has this text.
example() {
  awk -v text="$1" '
    /```stet/ { block = ""; next }
    /```/ { if (index(block, text)) { printf "%s", block; found = 1 } }
    { block = block $0 "\n" }
    END { exit !found }
  ' "$package/README.md"
}

# Runs the program that's on standard input, which has to succeed, and keeps its output and its log.
run() {
  cat > program.stet
  stet build program.stet --dev -o program > log 2>&1 && ./program > output 2> log || {
    cat log
    exit 1
  }
}

expect_file() { printf '%b' "$2" | diff - "$1"; }

example "fn main" > first.stet
sed 's|^import rotation|import elections/rotation|' "$package/demo/main.stet" > demo.stet

# Both warn of each closure that has the wrong year, and of no other.
mistyped='closed: [Date { year: 2025, month: 11, day: 2 }, Date { year: 2023, month: 11, day: 2 }]'
warning="is outside the voting period, so it closes nothing"
for source in first.stet demo.stet; do
  run < $source
  expect_file log ""

  rm -rf rotation-demo
  sed "s/closed: \[.*\]/$mistyped/" $source | run
  expect_file log "warning: the closure 2023-11-02 $warning\nwarning: the closure 2025-11-02 $warning\n"
done
