#!/bin/sh
# Runs the built program on the example, and on a long, busy shift with every kind of fault.
set -eu
here=$(dirname "$0")

"$PROGRAM" "$here/../examples/shift.txt" --loss 30 --crashes 10 > out
diff "$here/shift.expected" out

awk -v slabs=400 -v firsts=390 -v gap=4 -v planners=4 -v puts=0.7 -v cancels=0.05 \
  "$(cat "$here/requests.awk")"'
BEGIN {
  srand(1)
  print "limits widen 50 narrow 200"
  for (i = 0; i < slabs; i++) print "slab S" i, 900 + below(700)
  for (i = 0; i < planners; i++) print "planner p" i
  for (i = 0; i < 600; i++) {
    print random_request()
    if (i % 2 == 0) print "mill: start"
    if (i % 5 == 0) print "wait"
  }
}' > busy.txt
"$PROGRAM" busy.txt --loss 30 --duplicates 10 --delay 3 --crashes 5 > out

# Each slab is in the queue or was canceled, and never both.
awk '/^  +[0-9]+  S/ { print $2 }' out > queued
sed -n 's/^  p[0-9] #[0-9]* (cancel \(S[0-9]*\))$/\1/p' out | sort -u > canceled
awk '$1 == "slab" { print $2 }' busy.txt | sort > all
sort queued canceled | diff all -

# Each edit is either listed once or was refused by a node that was down.
listed=$(grep -c '^  p[0-9] #' out)
refused=$(grep -c "the edit wasn't accepted" out)
test $((listed + refused)) -eq 600
grep -q 'overruled by' out
grep -q 'had already started' out
