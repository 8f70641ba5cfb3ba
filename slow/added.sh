#!/bin/sh
# Runs the scripts that build an office's programs again, in a project that has added the package.
# Only there does Stet limit what the package can do after a stop. `stet add` takes minutes whenever
# the handlers' code has changed.
set -eu
cd "$(dirname "$0")/.."
package=$PWD

OFFICE_PROJECT=$(mktemp -d)
export OFFICE_PROJECT
trap 'rm -rf "$OFFICE_PROJECT"' EXIT
(
  cd "$OFFICE_PROJECT"
  head -n 1 "$package/package.stet" > package.stet
  stet add "$package" elections/rotation > added 2>&1 || grep -q "it's installed" added
  echo "  may use Clock, Timer, tasks, clock.sleep_until" >> package.stet
)

for script in $(grep -l support/office.sh test/*.sh); do
  "$script"
  echo "$script passed"
done
