#!/bin/sh
# Long shifts that are rolled to the end. Each takes a few seconds at most.
set -eu
here=$(dirname "$0")

# Reads the edits, and checks that the mill hears them and starts every slab within a minute.
roll() {
  {
    echo "limits widen 50 narrow 200"
    echo "planner ann"
    awk -v count="$1" 'BEGIN { for (i = 0; i < count; i++) print "slab S" i, 1000 }'
    sed 's/^/ann: /'
    echo "wait"
    echo "mill: start $1"
  } > shift.txt
  timeout 60 "$PROGRAM" shift.txt > out
  test "$(grep -c 'mm  started$' out)" -eq "$1"
}

# Each slab is tied to its neighbor, in no particular order.
awk 'BEGIN { for (i = 0; i < 799; i++) { a = i * 307 % 799; print "batch S" a, "S" a + 1 } }' |
  roll 800
test "$(grep -c '^  ann #[0-9]* (batch S[0-9]* S[0-9]*)$' out)" -eq 799

# Requests among nearby slabs, of which many are overruled.
awk -v slabs=1500 -v firsts=1490 -v gap=4 -v puts=0.7 "$(cat "$here/requests.awk")"'
BEGIN {
  srand(1)
  for (i = 0; i < 1500; i++) print random_request()
}' | roll 1500
test "$(grep -c '^  ann #' out)" -eq 1500
grep -q 'overruled by' out
