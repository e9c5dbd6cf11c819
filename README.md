# replan

A steel mill rolls *slabs*, which are thick blocks of steel, into strip, one after another. The order
matters, because the rolls wear where a slab's edges run and take time to adjust. A slab that's much
wider or narrower than the one before it can come out flawed, so the plant sets limits on that change
in width. A change beyond the limits is a *violation*.

Planners reorder the queue of slabs, often while they're offline, and the mill keeps rolling from its
own copy. So an edit can come too late, contradict another, or cause a violation. This program has the
rules by which the mill and each planner, its *nodes*, merge all the edits behind the work that has
started, and come to the same queue. Its command plays a scenario over a simulated network, which can
lose messages and crash nodes, and prints the queue, its violations and what became of each edit.

## Running it
Build the program with `stet build`. Then give it a scenario, in a file or on standard input:

```sh
tmp/main <<'END'
limits widen 50 narrow 100
slab A 1500
slab B 1470
slab C 1440
slab D 1410
slab E 1380
planner ann
planner bob

ann: put B before A   # The mill won't hear of this in time.
ann: put E before C
bob: put C before E   # This contradicts ann.
mill: start
END
```

Here there are five slabs, with their widths in millimeters. Two planners make edits, and the mill
starts its first slab before it hears of them. At the end of every scenario, the faults stop, every
node comes back and catches up, and their common result is printed:

```text
== In the end, on every node (mill, ann, bob) ==
Queue:
  1  A  1500 mm  started
  2  B  1470 mm
  3  E  1380 mm
  4  C  1440 mm
  5  D  1410 mm
Width violations:
  E to C widens by 60 mm, and the limit is 50
Edits that came too late:
  ann #1 (put B before A): the mill had already started A
Edits dropped for other reasons:
  bob #1 (put C before E): overruled by ann #2 (put E before C)
Edits kept:
  ann #2 (put E before C)
Simulation: ticks 1, messages 12, lost 0, duplicated 0, crashes 0
```

If you add `enforce` to the first line, ann #2 is dropped because of that violation, and bob #1 is kept.

To add faults, give a percentage to `--loss`, `--duplicates` or `--crashes`, or a number of ticks to
`--delay`. The same `--seed` repeats a run exactly. There's a longer scenario to try them on:

    tmp/main examples/shift.txt --loss 30 --crashes 10

The program exits with 0 if the scenario ran, even with violations, with 2 for bad input, and with 3 if
output was lost.

## Writing a scenario
The `limits`, `slab` and `planner` lines come before the others, and `#` begins a comment. There's always
a node named `mill`, which can make edits too. An *edit* is a put, a batch, a cancellation or a
withdrawal, and puts and batches are also called *requests*. No edit can add a slab.

| Line | Meaning |
|-|-|
| `limits widen 50 narrow 200` | How many mm wider or narrower a slab may be than the one before it |
| `limits widen 50 narrow 200 enforce` | The same, and requests are dropped to stay within them |
| `slab S1 1500` | The next slab of the original queue, and its width |
| `planner ann` | A planner's node |
| `ann: put S3 before S2` | Roll S3 at some time before S2 |
| `ann: batch S4 S5 S6` | Roll these back to back, in any order |
| `ann: force put S3 before S2`, `ann: force batch S4 S5` | The same, but never dropped for width |
| `ann: cancel S5` | Take S5 out of the queue |
| `ann: withdraw 2` | Take back ann #2, which is a put, a batch or a cancellation. Started slabs stay where they are |
| `mill: start`, `mill: start 3` | The mill starts the next slabs of its own queue |
| `wait`, `wait 5` | Ticks pass. Messages and random crashes only happen in ticks |
| `offline ann`, `online ann` | Cut a node off from the network, or reconnect it |
| `crash ann`, `restart ann` | The node loses its memory, and later recovers from its journal |
| `show ann` | Print what that node believes now |

## How the edits are merged
Nodes exchange only facts that never change: edits, and the mill's starts. In each tick, a node tells
its peers how many it has from each source, and they send the rest (src/node.stet). It works out its
queue from the facts that it knows, and nothing else (src/plan.stet). These are the steps, and NOTES.md
has their finer rules.

1. Started slabs come first, in the order they started, and canceled ones are left out
   (src/progress.stet). An edit that's withdrawn counts for nothing, here or below.
2. Each request is cut down to what can still be done (src/salvage.stet).
3. From newest to oldest, a request is kept if any order satisfies it along with those kept so far.
   Otherwise it's *overruled*, and names the newer requests that rule it out (src/conflicts.stet).
4. The waiting slabs keep their original order, except where a request moves them (src/order.stet).
5. With `enforce`, unforced requests are dropped until no *avoidable* violation is left, and steps 3
   and 4 go on without them (src/widths.stet). Roughly, that's one ahead of the mill that wouldn't be
   there without the unforced requests. Those that are *new* to the mill since its latest start are
   also dropped if they would add any violation at all.

Any violation that's left is reported, and never stops the mill. Each edit gets a *verdict*, which says
whether it was kept, and if not, why (src/judging.stet).

"Newer" goes by a Lamport clock, so an edit beats any that its author had heard of, and a planner can
change their mind by asking again. Between edits made in ignorance of each other, the one with the
longer chain of edits behind it wins. So ann's third edit beats bob's first, even if his came hours
later. A tie goes to the mill, and then to the planner who was declared first.

A start records more than its slab (src/starts.stet). It *closes* the requests that the mill has dropped
for width, and the overruled ones that it rolls past, which makes those drops final. With `enforce`, it
can also make a canceled slab *lose its place*, once the mill has rolled too far past it to go back
within the limits (src/places.stet). If that slab's cancellation is withdrawn, it returns at the end of
the queue, and a request can bring it forward as usual. **It can still give a violation there, until
someone moves or cancels it.** That's reported, and the mill rolls it if nobody does.

## How long it takes
Each start merges afresh, and the time depends on how the requests are tangled. **Overlapping batches
can be slow, even if each is of nearby slabs.** These times were measured for a mill that hears all the
requests at once, and then rolls the whole queue. They're rough, and a faster machine took under half
as long.

| Slabs | Requests | Without `enforce` | With `enforce` |
|-|-|-|-|
| 200 | 200, a third of them batches of three | under 1 s | up to 1 s |
| 200 | 200 batches, each of 50 among 100 consecutive slabs | 1 s | 10 to 15 s |
| 200 | 200 nested batches | 4 s | 8 to 20 s |
| 1,000 | 1,000 in separate groups of four slabs | about 1 s | 1 to 3 s |
| 1,000 | 1,000 puts, each within ten consecutive slabs | under 1 s | 2 s |
| 1,000 | 1,000, a third of them batches of three, each within nine consecutive slabs | 3 to 5 s | 3 to 9 s |
| 1,000 | The same, within 17 consecutive slabs | 6 to 8 s | 15 to 50 s |
| 1,000 | 1,000 batches, each of three among ten consecutive slabs | 40 to 45 s | 40 to 45 s |
| 1,000 | 1,000 batches, each of five among ten consecutive slabs | 3 minutes | 1 minute |

Requests that span the queue can be slow too. 1,000 that pick their slabs from the whole of it take up
to a minute, and ordering 400 slabs twice, in two unrelated ways, takes up to half a minute. For those,
twice the size takes about eight times as long. With `enforce`, 500 that pick from the whole queue take
about 20 seconds, and 999 puts that each bring a slab ahead of the first take over a minute.

With `enforce`, the search only tries to drop the requests that can bear on a violation
(src/reach.stet), so a long request that's already true adds little to separate groups. Each `show`
pays for the search again, until a start makes the drops final. A merge that has to choose again for
new requests searches up to three times.

## What's proved
`stet prove` shows that everything in this section holds for every input, unless the program panics.
It isn't proved that it never does.

**The queue** (src/plan.stet, src/plant.stet)
- Once a node knows that a slab has started, that slab stays where it is in the node's queue.
- Every slab is in the queue exactly once, unless it's canceled, and nothing else is there. A
  cancellation doesn't count if it's withdrawn, or if the slab is known to have started.
- The function that finds a queue's violations finds each of them, once and with its true size, and
  nothing else.

**The verdicts** (src/plan.stet, src/proofs/plan.stet, and their terms in src/meaning.stet)
- Every edit that a node knows gets exactly one verdict, and a dropped one has a reason.
- A withdrawn edit is always dropped for that reason, and names its withdrawal. A withdrawal is always
  kept.
- On a node that knows of the start that closed it, a request stays dropped, unless it comes true
  however the waiting slabs are ordered.
- For any edit that isn't closed, the reason is true in these ways:
  - If it's called too late, the queue doesn't do what it asks, and it names the started slab that's in
    its way. For a batch, that's a slab after which the mill split it.
  - If a slab is called canceled, it's one of the request's, and isn't in the queue.
  - If it's overruled, it blames only newer edits that are kept, or newer late batches whose rest stays
    together.
  - If it's dropped for width, it's an unforced put or batch, and `enforce` is on.
  - If it's called withdrawn, its own author has withdrawn that number.

**Starts and lost places** (src/starts.stet, src/places.stet, src/node.stet)
- The function that prepares the mill's next start closes every request that the mill has dropped for
  width.
- Each start is saved with exactly how many of each node's edits the mill had heard of.
- The function that picks the slabs that lose their place picks one that still has it just if `enforce`
  is on, it's neither started nor waiting, the slab that starts is a later one, no earlier one is
  waiting, and it couldn't follow that slab within the limits.
- The function that gives the original order puts the waiting slabs that have lost their place after the
  others, and keeps the order within each of those groups.

**Agreement** (src/history.stet, src/cluster.stet)
- No two edits in a history tie in rank, and a new edit outranks all that its author had heard of.
- Nodes that know the same facts have the same queue and verdicts, in whatever order they heard them.
- Whatever the simulated network does, no two nodes differ about what an edit asks, or about which
  slab started at a position.
- A node answers a peer with exactly the facts that it knows and the peer said it lacked.

**Crashes** (src/node.stet, src/machine.stet)
- What a node returns for saving is exactly what it learned, and a recovered node knows exactly
  what's in its journal.
- A running node accepts every edit but a withdrawal with nothing to take back: the node hasn't made
  that edit, or it's already withdrawn, or is itself a withdrawal. It refuses those, and saves nothing.
- An edit is in its author's journal by the time that it's accepted. After any crashes, a node that's
  running again has every edit and start that it ever had. The simulated disk can cut a save short
  between two facts, but never damages one.

## What's checked at run time
The searches for an order and for what to drop aren't proved. Their answers are checked instead, along
with a few other things, and if a check fails, the program panics.
- Each merge checks that the waiting slabs obey what's left of every kept request. It's proved that a
  queue which passes does what each kept request asks, started slabs included. For a batch, that means
  its uncanceled slabs. For a late batch whose "rest stay together", it means that its slabs after the
  split are back to back.
- With `enforce`, each merge checks that its queue has no avoidable violation, by comparing it with the
  queue that the forced requests alone would give (src/width_check.stet). It's proved that the check is
  never skipped, and that it misses no violation ahead of the mill.
- Before a node takes in a fact, it checks that a request names real slabs and none twice, that a
  withdrawal names an edit that can be withdrawn, or that a start is of a real slab that hasn't
  started. Recovery checks that the journal is in order.
- Each run checks that all the nodes end up knowing the same facts, and so have the same report.

## What's only tested
The rest is only tested. `stet test --scripts` runs the tests, and src/scenarios/ has whole scenarios,
with a file for each subject.

**That a request is kept whenever it could be**
- A request is only overruled if no order could satisfy it along with the newer ones, and the edits
  that it blames are enough to rule it out, with none to spare. A batch that has lost slabs to a
  cancellation or a split isn't given up while the rest could stay together, unless it's dropped for
  width or closed. These are compared with trying every order of a few slabs, with three planners and a
  mill that each know only some edits.
- After a withdrawal, the waiting slabs are in the order that they'd have without the edit, given the
  same starts, and the requests that it had overruled come back. The exceptions are a closed request,
  which stays dropped, and a slab that has lost its place.

**Drops for width, with `enforce`**
- The right requests are dropped, none stays dropped needlessly, each is given the right reason, and new
  requests add no violation. These are compared with a slow model of the rules, on nodes that each know
  only some edits. Both this comparison and the one above are also run with withdrawals.
- The queue of forced requests, which the check at run time relies on, is worked out correctly.
- If the original queue is within the limits, and nobody forces, cancels or withdraws, the mill never
  rolls a violation, whatever fails.
- If the mill's queue has no violation ahead and it hears of no new edit, it rolls exactly that queue.

**Starts and lost places**
- The mill starts the first waiting slab of its queue, whenever there is one.
- A start is saved with the requests that it closes, and each of those keeps the reason that the mill
  gave it.
- A start is saved with the slabs that lose their place, and a node then reports just what it would if
  the plant had listed them last.
- Without `enforce`, starting a slab doesn't reshuffle the others, or make a request that the mill
  knew of late. With it, a start can make a violation avoidable, and so cause a drop.

**Everything else**
- Waiting slabs leave their original order only where a request makes them: no two neighbors could
  be put back, and requests that the original order already satisfies move nothing. Unless batches
  partly overlap, each slab in turn goes as early as it can.
- Under loss, repeats, delays, outages, crashes and half-finished saves, every node can recover, and
  they all come to hear everything.
- Scenarios are read correctly, and the report prints the queue, the violations and the reasons that
  the node worked out.
