#!/bin/sh
# Shifts with the limits enforced, where the mill hears every edit at once and then rolls to the end.
set -eu

# Takes the number of slabs and of edits, how far apart an edit's slabs can be, and a time limit.
# The original queue tapers within the limits, so any violation would be an avoidable one.
roll() {
  awk -v count="$1" -v reach="$2" 'BEGIN {
    srand(1)
    print "limits widen 50 narrow 100 enforce"
    for (i = 0; i < count; i++) print "slab S" i, 900 + 30 * (count - i)
    for (i = 0; i < 4; i++) print "planner p" i
    for (i = 0; i < count; i++) {
      a = int(rand() * count)
      b = (a + 1 + int(rand() * reach / 2)) % count
      c = (b + 1 + int(rand() * reach / 2)) % count
      who = "p" int(rand() * 4) ":"
      kind = rand()
      if (kind < 0.35) print who, "put S" a, "before S" c
      else if (kind < 0.7) print who, "put S" b, "before S" a
      else print who, "batch S" a, "S" b, "S" c
    }
    print "wait"
    print "mill: start", count
  }' > shift.txt
  timeout "$3" "$PROGRAM" shift.txt > out
  test "$(grep -c 'mm  started$' out)" -eq "$1"
  test "$(grep -c '^  p[0-9] #' out)" -eq "$1"
  grep -q '^Width violations: none$' out
  grep -q 'would narrow' out
  grep -q '^Edits kept:$' out
}

# Each of these takes about a second.
roll 200 8 10
roll 200 198 10

# The longest shift that the owner needs takes about five seconds.
roll 1000 4 45
