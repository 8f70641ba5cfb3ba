#!/bin/sh
# With README.md's `record`, each save that fails is logged, and no handler misses a run.
. test/support/office.sh

# There's no progress to load for "sites", and none of its saves work, since a broken link is in the
# way.
mkdir -p rotation-demo/progress
ln -s no_such_folder/sites rotation-demo/progress/sites
run tests/programs/catch_up.stet

sort output > runs
expect_file runs << 'END'
preview 2024-10-29
preview 2024-10-30
preview 2024-11-01
preview 2024-11-02
sites 2024-10-29
sites 2024-10-30
sites 2024-11-01
sites 2024-11-02
END

grep "^couldn't save" log | cut -d : -f 1 > unsaved
expect_file unsaved << 'END'
couldn't save the progress of sites for 2024-10-29
couldn't save the progress of sites for 2024-10-30
couldn't save the progress of sites for 2024-11-01
couldn't save the progress of sites for 2024-11-02
END

grep -q 2024-11-02 rotation-demo/progress/preview || fail "the last preview wasn't saved"

# The next start repeats just the runs that weren't saved.
run tests/programs/catch_up.stet
grep sites runs | expect_file output
