#!/bin/sh
# The longest shift that the owner needs, with about a third of its 1,000 edits withdrawn. The mill
# has to roll what it would if they'd never been made. It takes a few seconds.
set -eu

awk 'function both(line) { print line > "with.txt"; print line > "without.txt" }
BEGIN {
  srand(1)
  both("limits widen 50 narrow 200")
  both("planner ann")
  for (i = 0; i < 1000; i++) both("slab S" i " " (900 + int(rand() * 700)))
  for (i = 1; i <= 1000; i++) {
    a = int(rand() * 990); b = a + 1 + int(rand() * 4); c = b + 1 + int(rand() * 4)
    kind = rand()
    if (kind < 0.3) line = "ann: put S" a " before S" c
    else if (kind < 0.6) line = "ann: put S" b " before S" a
    else if (kind < 0.9) line = "ann: batch S" a " S" b " S" c
    else line = "ann: cancel S" a
    if (i % 3 == 0) print line > "with.txt"
    else both(line)
  }
  both("wait")
  for (i = 3; i <= 1000; i += 3) print "ann: withdraw", i > "with.txt"
  both("wait")
  both("mill: start 1000")
}'

for name in with without; do
  timeout 60 "$PROGRAM" $name.txt > $name.out
  grep 'mm  started$' $name.out > $name.queue
done
diff with.queue without.queue
test "$(grep -c ': withdrawn by ann #' with.out)" -eq 333
test "$(grep -c '^  ann #[0-9]* (withdraw [0-9]*)$' with.out)" -eq 333
