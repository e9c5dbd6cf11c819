#!/bin/sh
# With the limits enforced, 1,000 requests in separate groups, of which most are dropped at once.
# Each shift takes a few seconds at most.
set -eu

# Takes how much a slab may widen, and reads the events.
play() {
  {
    echo "limits widen $1 narrow 10 enforce"
    echo "planner ann"
    echo "planner bob"
    awk 'BEGIN { for (i = 0; i < 1000; i++) print "slab S" i, 2000 - i }'
    cat
  } > shift.txt
  timeout 15 "$PROGRAM" shift.txt > out
  grep -q '^Width violations: none$' out
}

groups() {
  awk 'BEGIN {
    for (i = 0; i < 1000; i += 4) {
      print "ann: put S" i+3 " before S" i; print "ann: put S" i+3 " before S" i+1
      print "ann: put S" i+2 " before S" i; print "ann: batch S" i " S" i+3
    }
  }'
}

swaps() {
  awk -v who="$1" 'BEGIN { for (i = 0; i < 1000; i += 2) print who ": put S" i+1 " before S" i }'
}

# A request that's already true changes nothing in the report but its own line.
groups | play 1
sed 's/^Edits kept: none$/Edits kept:\n  ann #1001 (put S0 before S999)/' out > expected
{ groups; echo "ann: put S0 before S999"; } | play 1
diff expected out
test "$(grep -c 'would widen' out)" -eq 1000

groups | tac | play 1
test "$(grep -c 'would widen' out)" -eq 1000

{ swaps ann; echo wait; swaps bob; } | play 0
test "$(grep -c 'would widen' out)" -eq 1000

# The mill needs S2 before S1 to stay safe, so the drops are chosen twice.
{
  printf 'ann: put S2 before S1\nann: put S3 before S2\nwait\nmill: start 2\nann: put S1 before S2\n'
  groups | tail -n +5
  printf 'wait\nmill: start 998\n'
} | play 1
test "$(grep -c 'would widen' out)" -eq 997
test "$(grep -c 'mm  started$' out)" -eq 1000

# Takes a seed, and whether to add requests that span many groups. The groups' requests come in any
# order, and some come twice. Each spanning request is true whatever becomes of those.
drawn() {
  awk -v seed="$1" -v spans="$2" 'function pick(n) { return int(rand() * n) }
  BEGIN {
    srand(seed)
    size = 4 + seed % 2
    if (seed % 3 == 0) print "mill: start", size
    for (i = 0; i < 1000; i++) {
      if (i == 0 || rand() < 0.7) {
        from = size * (1 + pick(1000 / size - 1))
        a = pick(size); b = (a + 1 + pick(size - 1)) % size
        request = rand() < 0.7 ? "put S" from + a " before S" from + b : "batch S" from + a " S" from + b
      }
      print (rand() < 0.5 ? "ann:" : "bob:"), request
    }
    if (!spans) exit
    for (i = 0; i < 100; i++) {
      print "ann:", (i % 2 ? "force put" : "put"), "S" 10 + pick(490), "before S" 500 + pick(500)
    }
    printf "bob: batch"
    for (i = size * (1 + pick(10)); i < 1000; i++) printf " S%d", i
    print ""
  }'
}

for seed in 1 2 3 4; do
  drawn $seed 0 | play $((seed / 2))
  grep ' mm$' out > expected
  drawn $seed 1 | play $((seed / 2))
  grep ' mm$' out | diff expected -
done
