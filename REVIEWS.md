# Reviews

## 2027-01-08, of 164aeed
**No bug found.** All of this went through the built program:
- 40,000 random scenarios of up to 12 slabs, with every kind of edit, outages and crashes, and a fifth
  of them with network faults. A separate script checked each report: starts stay put, each slab is
  there once, violations are exact, verdicts are true, and a start reshuffles only where NOTES.md allows.
- 10,000 more with `enforce`, half of which drop a request for width. Each was compared with the same
  scenario without a withdrawn edit. In the 9,421 where single drops are enough, the queue and the
  reasons were also worked out from the ticket's rules, by runs without `enforce`.
- Odd input: a byte order mark, CR LF, bad UTF-8, no slabs, names that are keywords or aren't ASCII,
  odd and huge numbers, the same scenario twice, the program's own output, a full disk, and options at
  their limits.
- 18 shapes of shift, at 200 slabs with `enforce` (all under 3 s), and at 1,000 with and without it.

### For the owner to decide
NOTES.md allows each of these, but they could hurt. In 1 to 4, the limits are `widen 50 narrow 100`,
and slabs A to F taper from 1500 mm by 30 each. A `;` stands for a new line.

1. **With `enforce`, a withdrawal can make the mill roll a width violation.**
   `ann: cancel A; wait; mill: start 3; ann: withdraw 1; wait; mill: start` rolls B C D A, and D to A
   widens by 90 mm. The mill's queue had no violation until then, and nobody forced anything.
2. **A batch that a withdrawn edit had overruled isn't salvaged, once the mill has split it.**
   `ann: batch A C E; wait; bob: put A before B; bob: put B before C; wait; mill: start 2; bob: withdraw 2`
   leaves C D E F waiting, and the batch "overruled by" the withdrawn edit. Nothing keeps C and E
   apart now. With the same two starts and no edit of bob's, the queue goes on C E D F. The ticket says
   that overruled requests come back, and this exception isn't among the open questions.
3. **With `enforce`, a safe request stays dropped for a violation that can no longer happen.**
   `ann: put E before D; bob: cancel B; bob: cancel C; wait; mill: start; bob: withdraw 1; bob: withdraw 2`
   still says "A to E would narrow by 120 mm". Without bob's edits, the request is kept.
4. **A withdrawal that came too late looks as if it had worked.**
   `ann: put C before B; wait; mill: start 2; ann: withdraw 1` has rolled C before B, but lists the put as
   withdrawn, the withdrawal as kept, and nothing as late.
5. **Overlapping batches of nearby slabs can take minutes.** You've allowed tangles to be slow, but
   README.md's "about three seconds if each request is about nearby slabs" doesn't hold for these. With
   1,000 slabs, no `enforce` and `mill: start 1000`, 1,000 random batches take 19 s if each has 3 of 5
   consecutive slabs, 36 s for 3 of 10, and 144 s for 5 of 10. With no starts, the last two take under 1 s.
   With `enforce`, 999 puts that each bring a slab ahead of the first take a minute, even with no starts.

## 2027-01-08, of fe47283
**One bug, of speed.** I found no answer that breaks a rule. All of this went through the built program:
- 12,000 scenarios of 8 to 60 slabs, built from a hidden order with many overlapping batches, and shown
  after every start. Without `enforce`, no request that fits the hidden order was overruled. Kept
  requests were true, none that the mill knew of became late, and starts reshuffled only as allowed.
- 60,000 with `enforce`, where new unforced requests reach a mill whose queue is under way.
- 30 planners, and a shift of 28,800 ticks with heavy loss, long delays or constant crashes (all under 3 s).
- About 50 shapes of long shift: huge batches, repeated requests, reversed edits and a `show` after each edit.
  With 200 slabs, the slowest took 10 s (200 batches of 50).

### Bug: with `enforce`, one harmless request can make a shift 90 times slower
```sh
awk 'BEGIN {
  print "limits widen 1 narrow 10 enforce"; print "planner ann"
  for (i = 0; i < 1000; i++) print "slab S" i, 2000 - i
  for (i = 0; i < 1000; i += 4) {
    print "ann: put S" i+3 " before S" i; print "ann: put S" i+3 " before S" i+1
    print "ann: put S" i+2 " before S" i; print "ann: batch S" i " S" i+3
  }
  print "ann: put S0 before S999"
}' | tmp/main
```
**Right:** about the 0.6 s that it takes without the last request. That one is already true, and changes
nothing in the report but its own line. The others are in separate groups of four slabs, so this isn't
one of the heavy tangles that may be slow, and 1,000 slabs is a shift that the owner allows.

**Seen:** the right report, after 54 s, or 88 s with the other requests in reverse order. 1,000 random
requests about nearby slabs, of which 500 to 600 are dropped, go from 24 to 96 s with that same request,
and under other limits from 30 to 125 s.

README.md's "10 to 15 seconds if each request is about nearby slabs" also fails without it. The groups
above take 31 s in reverse order. With `widen 0`, 500 separate swaps of neighbors take 34 to 54 s if bob
repeats them after hearing ann's, against 0.3 s for ann's alone.

### For the owner to decide
NOTES.md allows each of these, but they could hurt. The limits are `widen 50 narrow 100`, and slabs A to G
taper from 1500 mm by 30 each. A `;` stands for a new line. In 1 and 2, the mill's queue had no
violation, and nothing is forced, canceled or withdrawn. The violation counts as unavoidable, because the
queue with no requests has it too.

1. **`enforce` can itself drop the request that keeps the mill safe, and roll a violation.**
   `ann: batch E B; ann: put D before C; wait; mill: start 3; ann: put G before F; bob: put G before F; wait; mill: start`
   drops `put D before C`, and rolls E to C, which widens by 60 mm. Dropping both `put G before F`
   would leave no violation.
2. **With `enforce`, an unforced request can make the mill roll a violation.**
   `ann: put D before C; ann: put C before B; wait; mill: start 2; bob: put B before C; wait; mill: start`
   keeps bob's request, and rolls D to B, which widens by 60 mm. Without it, A D C B is within the limits.
3. **A late batch that's split again is given up, but only if the mill had heard of it.** Without `enforce`,
   `mill: start 3; ann: batch A C E G; wait; bob: put D before E; bob: put D before G; wait; mill: start`
   leaves E F G waiting, and says that the batch was split after A. The last split was after C, and nothing
   keeps E and G apart. Without the two `wait`s, the same slabs start, it names C, and E and G stay together.
   README.md says that a split batch "isn't given up while the rest could stay together".
