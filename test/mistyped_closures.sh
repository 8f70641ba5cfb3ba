#!/bin/sh
# README.md's first example and the demo warn of each closure that has the wrong year, and of no
# other.
. test/support/office.sh

mistyped='closed: [Date { year: 2025, month: 11, day: 2 }, Date { year: 2023, month: 11, day: 2 }]'

readme_block stet | with_import > first.stet
for source in first.stet demo/main.stet; do
  run $source
  expect_file log < /dev/null

  rm -rf rotation-demo
  sed "s/closed: \[.*\]/$mistyped/" $source > edited
  mv edited $source
  run $source
  expect_file log << 'END'
warning: the closure 2023-11-02 is outside the voting period, so it closes nothing
warning: the closure 2025-11-02 is outside the voting period, so it closes nothing
END
done
