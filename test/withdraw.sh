#!/bin/sh
# The longest shift that the owner needs, with about a third of its 1,000 edits withdrawn. The mill
# has to roll what it would if they'd never been made. It takes a few seconds.
set -eu
here=$(dirname "$0")

awk -v slabs=1000 -v firsts=990 -v gap=4 -v puts=0.6 -v cancels=0.1 "$(cat "$here/requests.awk")"'
function both(line) { print line > "with.txt"; print line > "without.txt" }
BEGIN {
  srand(1)
  both("limits widen 50 narrow 200")
  both("planner ann")
  for (i = 0; i < slabs; i++) both("slab S" i " " (900 + below(700)))
  for (i = 1; i <= 1000; i++) {
    line = "ann: " random_request()
    if (i % 3 == 0) print line > "with.txt"
    else both(line)
  }
  both("wait")
  for (i = 3; i <= 1000; i += 3) print "ann: withdraw", i > "with.txt"
  both("wait")
  both("mill: start 1000")
}'

for name in with without; do
  timeout 60 "$PROGRAM" $name.txt > $name.out
  grep 'mm  started$' $name.out > $name.queue
done
diff with.queue without.queue
test "$(grep -c ': withdrawn by ann #' with.out)" -eq 333
test "$(grep -c '^  ann #[0-9]* (withdraw [0-9]*)$' with.out)" -eq 333
