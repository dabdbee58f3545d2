#!/bin/sh
# Tests the output and exit codes of the built program, $PROGRAM. It runs in an empty folder.
set -eu
. "$(dirname "$0")/helpers.sh"

expect_exit 0 "$PROGRAM" example
mv out pool.jsonc

expect_exit 0 "$PROGRAM" compare pool.jsonc
expect_text out 'Best setting that passes: steady'

expect_exit 0 "$PROGRAM" stress pool.jsonc
expect_text out 'Best setting that passes every run: steady'

expect_exit 0 "$PROGRAM" csv - steady < pool.jsonc
expect_text out '2,07:00,yes'

expect_exit 2 "$PROGRAM" csv missing steady
expect_text err 'no such file or folder'

expect_exit 0 "$PROGRAM" --help
expect_text out usage

# Output that's lost outweighs a setting that fails.
expect_exit 3 sh -c '"$PROGRAM" show pool.jsonc on-off > /dev/full'
expect_text err 'the output is incomplete'
