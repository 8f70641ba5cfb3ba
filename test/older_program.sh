#!/bin/sh
# A program from before whole ballots still builds, and gives the same answer.
. test/support/office.sh

run tests/programs/older_program.stet
echo 'log ["A", "B"]' | expect_file output
