# What the scripts share. They run in an empty folder, with the built program in $PROGRAM.

plans=$(dirname "$0")/../plans

# A plan with room for 1,000 head.
range=$(dirname "$0")/range.txt

fail() { echo "$*"; exit 1; }

# Takes a file, and then the text that it has to hold. A clip is too long to quote in full.
expect_text() { grep -qF -- "$2" "$1" || fail "expected '$2' in $1, but got: $(head -c 500 "$1")"; }
