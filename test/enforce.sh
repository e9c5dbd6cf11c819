#!/bin/sh
# Shifts with the limits enforced, where the mill hears every edit at once and then rolls to the end.
set -eu
here=$(dirname "$0")

# Takes the number of slabs and of edits, how far apart an edit's slabs can be, and a time limit.
# The original queue tapers within the limits, so any violation would be an avoidable one.
roll() {
  awk -v slabs="$1" -v firsts="$1" -v gap=$(($2 / 2)) -v planners=4 -v puts=0.7 \
    "$(cat "$here/requests.awk")"'
  BEGIN {
    srand(1)
    print "limits widen 50 narrow 100 enforce"
    for (i = 0; i < slabs; i++) print "slab S" i, 900 + 30 * (slabs - i)
    for (i = 0; i < planners; i++) print "planner p" i
    for (i = 0; i < slabs; i++) print random_request()
    print "wait"
    print "mill: start", slabs
  }' > shift.txt
  timeout "$3" "$PROGRAM" shift.txt > out
  test "$(grep -c 'mm  started$' out)" -eq "$1"
  test "$(grep -c '^  p[0-9] #' out)" -eq "$1"
  grep -q '^Width violations: none$' out
  grep -q 'would narrow' out
  grep -q '^Edits kept:$' out
}

# Each of these takes about a second.
roll 200 8 10
roll 200 198 10

# The longest shift that the owner needs takes about five seconds.
roll 1000 4 45
