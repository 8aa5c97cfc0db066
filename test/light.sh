#!/bin/sh
# Tests how small light clips are, on drives of real size.
set -eu
. "$(dirname "$0")/helpers.sh"

# Writes full.svg and light.svg. The light one has to be under that percent of the full one's size.
expect_under() {
  percent=$1
  shift
  full_code=0 light_code=0
  "$PROGRAM" "$@" -o full.svg 2> full.err || full_code=$?
  "$PROGRAM" "$@" -o light.svg --light 2> light.err || light_code=$?
  [ "$light_code" = "$full_code" ] && [ "$light_code" -le 1 ] || fail "$*: exit code $light_code"
  cmp full.err light.err
  full=$(wc -c < full.svg) light=$(wc -c < light.svg)
  [ $((100 * light)) -lt $((percent * full)) ] || fail "$*: $light bytes, against $full in full"
}

# Where each animal is left at the end of a clip.
last_places() {
  grep -F "<g class='animal'" "$1" | sed "s/.*type='translate' values='[^']*;\([0-9]*,[0-9]*\)'.*/\1/"
}

# The last number on each gate's card.
last_tallies() {
  awk -F'[<>]' '/font-size=.30./ { net = $3 } /^<\/g><\/g>$/ && net != "" { printf "%s ", net; net = "" }' light.svg
}

expect_under 50 "$plans/alley.txt"
expect_text light.svg 'Drive finished in 2:07'

{ cat "$plans/alley.txt"; echo 'order 3 0:20 0:50 trot 10,80 10,50 leaving the stray'; } > orders.txt
expect_under 50 orders.txt --compare

# With so few figures, most of a clip is its clock.
{ cat "$plans/trial.txt"; echo 'order 1 0:00 end walk 4,4'; } > idle.txt
expect_under 50 idle.txt --herd 1 --riders 1 --speed 3
expect_text light.svg 'Out of time at 30:00'

cat > pasture.txt <<'PLAN'
field 800 800
fence 400,0 400,800
gate 400,300 400,304.88 Cross fence
pen 740,700 780,740
gate 740,715 740,719.27 Corral
herd 150,200
stray 60,600
stray 300,700
riders 20,20
PLAN
expect_under 40 pasture.txt --herd 60 --flight-zone 15
expect_text light.svg 'Drive finished in 20:15 · 60 of 60 in the pen'
[ "$(last_tallies)" = '60 60 ' ] || fail "the tallies end at $(last_tallies)"
[ "$(last_places light.svg)" = "$(last_places full.svg)" ] || fail 'the last frames differ'
penned=$(last_places light.svg | awk -F, '74000 < $1 && $1 < 78000 && 70000 < $2 && $2 < 74000' | wc -l)
[ "$penned" -eq 60 ] || fail "the last frame has $penned in the pen"

expect_under 50 "$range" --herd 1000 --riders 12 --flight-zone 20
