#!/bin/sh
# With the limits enforced, 1,000 requests in separate groups, of which most are dropped at once.
# Each shift takes a second or two.
set -eu

# Takes how much a slab may widen, and reads the events.
play() {
  {
    echo "limits widen $1 narrow 10 enforce"
    echo "planner ann"
    echo "planner bob"
    awk 'BEGIN { for (i = 0; i < 1000; i++) print "slab S" i, 2000 - i }'
    cat
  } > shift.txt
  timeout 15 "$PROGRAM" shift.txt > out
  grep -q '^Width violations: none$' out
}

groups() {
  awk 'BEGIN {
    for (i = 0; i < 1000; i += 4) {
      print "ann: put S" i+3 " before S" i; print "ann: put S" i+3 " before S" i+1
      print "ann: put S" i+2 " before S" i; print "ann: batch S" i " S" i+3
    }
  }'
}

swaps() {
  awk -v who="$1" 'BEGIN { for (i = 0; i < 1000; i += 2) print who ": put S" i+1 " before S" i }'
}

# A request that's already true changes nothing in the report but its own line.
groups | play 1
sed 's/^Edits kept: none$/Edits kept:\n  ann #1001 (put S0 before S999)/' out > expected
{ groups; echo "ann: put S0 before S999"; } | play 1
diff expected out
test "$(grep -c 'would widen' out)" -eq 1000

groups | tac | play 1
test "$(grep -c 'would widen' out)" -eq 1000

{ swaps ann; echo wait; swaps bob; } | play 0
test "$(grep -c 'would widen' out)" -eq 1000
