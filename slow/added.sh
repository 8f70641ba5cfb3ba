#!/bin/sh
# Runs README.md's examples in a project that has added the package. Only there does Stet limit what
# the package can do after a stop. `stet add` takes minutes whenever the handlers' code has changed.
cd "$(dirname "$0")/.." && exec test/instructions.sh --added
