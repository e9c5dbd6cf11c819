# Reviews

## 2027-01-08, of 164aeed
**No bug found.** All of this went through the built program:
- 40,000 random scenarios of up to 12 slabs, with every kind of edit, outages and crashes, and a fifth
  of them with network faults. A separate script checked each report: starts stay put, each slab is
  there once, violations are exact, verdicts are true, and a start reshuffles only where NOTES.md allows.
- 10,000 more with `enforce`, half of which drop a request for width. Each was compared with the same
  scenario without a withdrawn edit. In the 9,421 where single drops are enough, the queue and the
  reasons were also worked out from the ticket's rules, by runs without `enforce`.
- Odd input: a byte order mark, CR LF, bad UTF-8, no slabs, names that are keywords or aren't ASCII,
  odd and huge numbers, the same scenario twice, the program's own output, a full disk, and options at
  their limits.
- 18 shapes of shift, at 200 slabs with `enforce` (all under 3 s), and at 1,000 with and without it.

### For the owner to decide
NOTES.md allows each of these, but they could hurt. In 1 to 4, the limits are `widen 50 narrow 100`,
and slabs A to F taper from 1500 mm by 30 each. A `;` stands for a new line.

1. **With `enforce`, a withdrawal can make the mill roll a width violation.**
   `ann: cancel A; wait; mill: start 3; ann: withdraw 1; wait; mill: start` rolls B C D A, and D to A
   widens by 90 mm. The mill's queue had no violation until then, and nobody forced anything.
2. **A batch that a withdrawn edit had overruled isn't salvaged, once the mill has split it.**
   `ann: batch A C E; wait; bob: put A before B; bob: put B before C; wait; mill: start 2; bob: withdraw 2`
   leaves C D E F waiting, and the batch "overruled by" the withdrawn edit. Nothing keeps C and E
   apart now. With the same two starts and no edit of bob's, the queue goes on C E D F. The ticket says
   that overruled requests come back, and this exception isn't among the open questions.
3. **With `enforce`, a safe request stays dropped for a violation that can no longer happen.**
   `ann: put E before D; bob: cancel B; bob: cancel C; wait; mill: start; bob: withdraw 1; bob: withdraw 2`
   still says "A to E would narrow by 120 mm". Without bob's edits, the request is kept.
4. **A withdrawal that came too late looks as if it had worked.**
   `ann: put C before B; wait; mill: start 2; ann: withdraw 1` has rolled C before B, but lists the put as
   withdrawn, the withdrawal as kept, and nothing as late.
5. **Overlapping batches of nearby slabs can take minutes.** You've allowed tangles to be slow, but
   README.md's "about three seconds if each request is about nearby slabs" doesn't hold for these. With
   1,000 slabs, no `enforce` and `mill: start 1000`, 1,000 random batches take 19 s if each has 3 of 5
   consecutive slabs, 36 s for 3 of 10, and 144 s for 5 of 10. With no starts, the last two take under 1 s.
   With `enforce`, 999 puts that each bring a slab ahead of the first take a minute, even with no starts.
