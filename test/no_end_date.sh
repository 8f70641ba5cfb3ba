#!/bin/sh
# A script in Stet would get a development build, which takes over twice as long as an office's.
set -eu

stet build tests/programs/no_end_date.stet -o tmp/no_end_date
tmp/no_end_date
