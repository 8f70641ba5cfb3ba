#!/bin/sh
# A run that ends 6 s after a stop is saved, on the real clock, so the next start doesn't repeat it.
. test/support/office.sh

run tests/programs/late_save.stet
expect_file output << 'END'
preview 2024-10-30
preview 2024-11-01
preview 2024-11-02
END

# As README.md says, Stet itself logs that the report's own time ran out.
sed '/^cleanup failed: .* it ran out of time/d' log > rest_of_log
expect_file rest_of_log < /dev/null
