#!/bin/sh
# Tests the output and exit codes of the built program, $PROGRAM. It runs in an empty folder.
set -eu

# Runs a command, saves what it prints in the files out and err, and checks its exit code.
expect_exit() {
  expected_code=$1
  shift
  code=0
  "$@" > out 2> err || code=$?
  if [ "$code" != "$expected_code" ]; then
    echo "$*: expected exit code $expected_code, but got $code: $(cat err)"
    exit 1
  fi
}

expect_text() {
  grep -qF -- "$2" "$1" || { echo "expected '$2' in $1, but got: $(cat "$1")"; exit 1; }
}

plans=$(dirname "$0")/../plans

for plan in "$plans"/*.txt; do
  for seed in $(seq 30); do
    expect_exit 0 "$PROGRAM" "$plan" --seed "$seed" -o clip.svg
    expect_text err 'drive finished: 24 of 24 in the pen'
    expect_text clip.svg '</svg>'
  done
done

cat > range.txt <<'PLAN'
field 500 250
fence 200,0 200,250
gate 200,110 200,140
pen 360,60 490,190
gate 360,110 360,140
herd 120,125
riders 20,125
PLAN
expect_exit 0 "$PROGRAM" range.txt --herd 1000 --riders 12 --flight-zone 20
expect_text err 'drive finished: 1000 of 1000 in the pen'

echo 'order 1 0:10 1:00 lope 190,20 300,20' >> range.txt
expect_exit 0 "$PROGRAM" range.txt --herd 1000 --riders 12 --flight-zone 20 --compare
expect_text err 'in the pen; without orders: drive finished: 1000 of 1000 in the pen'

# README.md gives these times.
expect_exit 0 "$PROGRAM" "$plans/blocked-gate.txt" --compare
expect_text out 'Drive finished in 1:11'
expect_text out 'Drive finished in 0:30'

expect_exit 1 "$PROGRAM" range.txt --time-limit 5s
expect_text out 'Out of time at 0:05'

# Only a real process can have its standard input redirected from a file.
cp "$plans/alley.txt" plan.txt
expect_exit 2 "$PROGRAM" - -o plan.txt < plan.txt
expect_text err '--out would overwrite the plan'
cmp plan.txt "$plans/alley.txt"
expect_exit 0 "$PROGRAM" - -o clip.svg < plan.txt

expect_exit 2 "$PROGRAM" missing
expect_text err 'no such file or folder'

expect_exit 0 "$PROGRAM" --help
expect_text out usage
