#!/bin/sh
# Tests the output and exit codes of the built program.
set -eu
. "$(dirname "$0")/helpers.sh"

# Runs a command, saves what it prints in the files out and err, and checks its exit code.
expect_exit() {
  expected_code=$1
  shift
  code=0
  "$@" > out 2> err || code=$?
  [ "$code" = "$expected_code" ] || fail "$*: expected exit code $expected_code, but got $code: $(cat err)"
}

for plan in "$plans"/*.txt; do
  for seed in $(seq 30); do
    expect_exit 0 "$PROGRAM" "$plan" --seed "$seed" -o clip.svg
    expect_text err 'drive finished: 24 of 24 in the pen'
    expect_text clip.svg '</svg>'
  done
done

expect_exit 0 "$PROGRAM" "$range" --herd 1000 --riders 12 --flight-zone 20
expect_text err 'drive finished: 1000 of 1000 in the pen'

{ cat "$range"; echo 'order 1 0:10 1:00 lope 190,20 300,20'; } > orders.txt
expect_exit 0 "$PROGRAM" orders.txt --herd 1000 --riders 12 --flight-zone 20 --compare
expect_text err 'in the pen; without orders: drive finished: 1000 of 1000 in the pen'

# README.md gives these times.
expect_exit 0 "$PROGRAM" "$plans/blocked-gate.txt" --compare
expect_text out 'Drive finished in 1:11'
expect_text out 'Drive finished in 0:30'

expect_exit 1 "$PROGRAM" orders.txt --time-limit 5s
expect_text out 'Out of time at 0:05'

# Only a real process can have its standard input redirected from a file.
cp "$plans/alley.txt" plan.txt
expect_exit 2 "$PROGRAM" - -o plan.txt < plan.txt
expect_text err '--out would overwrite the plan'
cmp plan.txt "$plans/alley.txt"
expect_exit 0 "$PROGRAM" - -o clip.svg < plan.txt

expect_exit 2 "$PROGRAM" missing
expect_text err 'no such file or folder'

expect_exit 0 "$PROGRAM" --help
expect_text out usage
