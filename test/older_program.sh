#!/bin/sh
# A program from before whole ballots still builds, and gives the same answer.
. test/support/office.sh

# It's kept as a text file so that it's built, but isn't proved as one of this project's programs.
# The prover can't finish run_handlers' claim about `handlers()` when an action does nothing.
with_import < "$package/tests/programs/older_program.txt" > older_program.stet
run older_program.stet
echo 'log ["A", "B"]' | expect_file output
