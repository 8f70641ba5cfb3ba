#!/bin/sh
# README.md's first example runs as it's shown, and prints what README.md says.
. test/support/office.sh

readme_block stet | with_import > first.stet
run first.stet
readme_block text | expect_file output
expect_file log < /dev/null
