# replan

Planners reorder a steel mill's slabs offline while the mill keeps rolling from its own copy of the
queue. This program has the rules by which each node merges their edits behind the started work,
and a command that plays a scenario over a simulated network that loses messages and crashes nodes.

    stet build
    tmp/main examples/shift.txt --loss 30 --crashes 10

```text
== In the end, on every node (mill, ann, bob) ==
Queue:
  1  S1  1500 mm  started
  2  S2  1480 mm  started
  3  S3  1450 mm  started
  4  S7  1250 mm
  5  S4  1400 mm
  6  S6  1300 mm
  7  S8  1200 mm
Width violations:
  S7 to S4 widens by 150 mm, and the limit is 50
Edits that came too late:
  bob #1 (cancel S1): the mill had already started S1
  ann #1 (put S3 before S2): the mill had already started S2
Edits dropped for other reasons:
  ann #3 (put S8 before S7): overruled by bob #4 (put S7 before S8)
Edits kept:
  bob #2 (cancel S5)
  ann #2 (batch S4 S5 S6): S5 is canceled, but the rest stay together
  bob #3 (put S7 before S4)
  bob #4 (put S7 before S8)
Simulation: ticks 8, messages 29, lost 6, duplicated 0, crashes 4
```

The options are `--loss`, `--duplicates` and `--crashes`, which are percentages, `--delay` in ticks,
and `--seed`, which repeats a run exactly. With no file, it reads standard input. It exits with 0 if
the scenario ran, even with violations, with 2 for bad input, and with 3 if output was lost.

## Scenarios
The first three kinds of line come before the others. `#` begins a comment. There's always a node
named `mill`, which can make edits too.

| Line | Meaning |
|-|-|
| `limits widen 50 narrow 200` | How many mm wider or narrower a slab may be than the one before it |
| `limits widen 50 narrow 200 enforce` | The same, and requests are dropped to stay within them |
| `slab S1 1500` | The next slab of the original queue, and its width |
| `planner ann` | A planner's node |
| `ann: put S3 before S2` | Roll S3 at some time before S2 |
| `ann: batch S4 S5 S6` | Roll these back to back, in any order |
| `ann: force put S3 before S2`, `ann: force batch S4 S5` | The same, but never dropped for width |
| `ann: cancel S5` | Take S5 out of the queue |
| `ann: withdraw 2` | Take back ann #2, which is a put, a batch or a cancellation. Started slabs stay where they are |
| `mill: start`, `mill: start 3` | The mill starts the next slabs of its own queue |
| `wait`, `wait 5` | Ticks pass. Messages and random crashes only happen in ticks |
| `offline ann`, `online ann` | Cut a node off from the network, or reconnect it |
| `crash ann`, `restart ann` | The node loses its memory, and later recovers from its journal |
| `show ann` | Print what that node believes now |

At the end, the faults stop, every node comes back and catches up, and their common result is printed.

## How it works
Nodes exchange only facts that never change: edits, and the mill's starts. In each tick, a node tells
its peers how many it has from each source, and they send the rest (src/node.stet). The queue is
worked out from the known facts alone (src/plan.stet):

1. Started slabs come first, in the order they started, and canceled ones are left out. An edit
   that's withdrawn counts for nothing, here or below.
2. Each request is cut down to what can still be done (src/salvage.stet).
3. From newest to oldest, a request is kept if any order satisfies it along with those kept so far.
   One that's dropped names the newer requests that rule it out, given what has started
   (src/conflicts.stet). Once the mill has rolled past an overruled batch, it stays given up, even if
   some of it could stay together.
4. The waiting slabs keep their original order, except where a request moves them (src/order.stet,
   src/overlaps.stet).
5. With `enforce`, requests are dropped until no avoidable violation is left, and steps 3 and 4 go on
   without them (src/widths.stet). A violation is avoidable if its second slab is waiting, and it
   wouldn't be there with just the starts, the cancellations and the kept forced requests. Each start
   records what the mill has dropped for width, which makes that final. NOTES.md has the exact rules.
6. Each start also records which edits the mill had heard of. Any other unforced put or batch is
   *new*. If step 5 leaves a violation that the queue wouldn't have without the new requests, it's
   done again, and new requests are dropped until no such violation is left either.

With `enforce`, a canceled slab *loses its place* if the mill rolls past it, with no earlier slab left
waiting, and starts one that it couldn't follow within the limits. The start records that, and from then
on the slab counts as last in the original queue (src/places.stet). So if its cancellation is withdrawn,
it returns at the end, and a request can bring it forward as usual. **It can still give a violation
there, until someone moves or cancels it.** That's reported, and the mill rolls it if nobody does.

"Newer" goes by a Lamport clock, so an edit beats any that its author had heard of. Between edits
made in ignorance of each other, the one with the longer chain of edits behind it wins, and a tie
goes to the mill, and then to the planner who was declared first. So a planner can change their mind
by asking again. Nodes share no clock, so ann's third edit beats bob's first if neither had heard of the
other's, even if his came hours later.

A width violation never stops the mill, and without `enforce` it's only reported. Even with `enforce`, a
cancellation is never dropped for width. Planners can't add slabs.

## How long it takes
Each start merges afresh, and the time depends on how the requests are tangled. **Overlapping batches
can be slow, even if each is of nearby slabs.** These times were measured for a mill that hears all the
requests at once, and then rolls the whole queue. They're rough, and a faster machine took under half
as long.

| Slabs | Requests | Without `enforce` | With `enforce` |
|-|-|-|-|
| 200 | 200, a third of them batches of three | under 1 s | about 1 s |
| 200 | 200 batches, each of 50 among 100 consecutive slabs | 1 s | 10 s |
| 200 | 200 nested batches | 4 s | 20 s |
| 1,000 | 1,000 in separate groups of four slabs | about 1 s | 1 to 3 s |
| 1,000 | 1,000 puts, each within ten consecutive slabs | under 1 s | 2 s |
| 1,000 | 1,000, a third of them batches of three, each within nine consecutive slabs | 3 to 5 s | 3 to 6 s |
| 1,000 | The same, within 17 consecutive slabs | 6 to 8 s | 15 to 50 s |
| 1,000 | 1,000 batches, each of three among ten consecutive slabs | 40 s | 45 s |
| 1,000 | 1,000 batches, each of five among ten consecutive slabs | 3 minutes | 1 minute |

Requests that span the queue can be slow too. 1,000 that pick their slabs from the whole of it take up
to a minute, and ordering 400 slabs twice, in two unrelated ways, takes up to half a minute. For those,
twice the size takes about eight times as long. With `enforce`, 500 that pick from the whole queue take
about 20 seconds, and 999 puts that each bring a slab ahead of the first take over a minute.

With `enforce`, the search only tries to drop the requests that can bear on a violation
(src/reach.stet), so a long request that's already true adds little to separate groups. Each `show`
pays for the search again, until a start makes the drops final. A merge that has to choose again for
new requests searches up to three times.

## What's proved
These hold unless the program panics, and it isn't proved that it never does. They're about what a
node works out, so reading a scenario and printing the report are only tested.

**The queue** (src/plan.stet, src/plant.stet)
- Once a node knows that a slab has started, that slab keeps its place in the node's queue.
- Every slab is in the queue exactly once, unless it's canceled, and nothing else is there. A
  cancellation doesn't count if it's withdrawn, or if the slab is known to have started.
- The width check finds every change beyond the limits, once and with its true size, and no other.

**Losing a place** (src/places.stet)

These are about the two functions that decide it. That a start is saved with their answer, and that the
queue follows their order, is only tested.
- A slab that still has its place loses it just if `enforce` is on, it's canceled, the slab that starts
  is a later one, no earlier one is waiting, and it couldn't follow that slab within the limits.
- The order that a merge begins from has the waiting slabs that have lost their place after the others,
  with each of those groups in its original order.

**The verdicts** (src/plan.stet, src/proofs/plan.stet, and their terms in src/meaning.stet)

It isn't proved that a request is kept whenever it could be. That a request really had to be
overruled, or dropped for width, is only tested.
- Every edit that a node knows gets exactly one verdict, and a dropped one has a reason.
- The queue does what each kept request asks, started slabs included. For a batch, that means its
  uncanceled slabs. The order of the waiting slabs is checked for this on every merge, and the search
  that finds it isn't proved.
- A withdrawn edit is always dropped for that reason, and names its withdrawal. A withdrawal is always
  kept.

A start *closes* the requests that the mill has dropped for width, and the overruled ones that it
rolls past.
- The mill's plan for its next start closes every request that it has dropped for width. That the
  start is saved with that list is only tested.
- Each start is saved with exactly how many of each node's edits the mill had heard of.
- On a node that knows of the start, a closed request stays dropped, unless it comes true however the
  waiting slabs are ordered. That it keeps the reason that the mill gave is only tested.

For any edit that isn't closed:
- If it's called too late, the queue doesn't do what it asks, and it names the started slab that's in
  its way. For a batch, that's a slab after which the mill split it. If "the rest stay together", the
  batch's slabs after that one are back to back.
- If a slab is called canceled, it's one of the request's, and isn't in the queue.
- If it's overruled, it blames only newer edits that are kept, or newer late batches whose rest stays
  together.
- If it's dropped for width, it's an unforced put or batch, and `enforce` is on.
- If it's called withdrawn, its own author has withdrawn that number.

**Agreement** (src/history.stet, src/cluster.stet)
- No two edits in a history tie in rank, and a new edit outranks all that its author had heard of.
- Nodes that know the same facts have the same queue and verdicts, in whatever order they heard them.
- Whatever the simulated network does, no two nodes differ about what an edit asks, or about which
  slab started at a position.
- A node answers a peer with exactly the facts that it knows and the peer said it lacked. That every
  node comes to hear everything is only tested.

**Crashes** (src/node.stet, src/machine.stet)
- What a node returns for saving is exactly what it learned, and a recovered node knows exactly
  what's in its journal.
- A running node accepts every edit but a withdrawal with nothing to take back: the node hasn't made
  that edit, or it's already withdrawn, or is itself a withdrawal. It refuses those, and saves nothing.
- An edit is in its author's journal by the time that it's accepted. After any crashes, a node that's
  running again has every edit and start that it ever had. The simulated disk can cut a save short
  between two facts, but never damages one.

## What's checked at run time
If one of these fails, the program panics.
- Each merge checks that the waiting slabs obey what's left of every kept request.
- With `enforce`, each merge checks that its queue has no avoidable violation. It's proved that the
  check is never skipped, and that it misses no violation ahead of the mill. Working out the queue of
  forced requests that it compares with is only tested.
- Before a node takes in a fact, it checks that a request names real slabs and none twice, that a
  withdrawal names an edit that can be withdrawn, or that a start is of a real slab that hasn't
  started. Recovery checks that the journal is in order.
- Each run checks that all the nodes end up knowing the same facts, and so have the same report.

## What's only tested
- A request is only overruled if no order could satisfy it along with the newer ones, and the edits
  that it blames are enough to rule it out, with none to spare. A batch that has lost slabs to a
  cancellation or a split isn't given up while the rest could stay together, unless it's dropped for
  width, or it was overruled and the mill has rolled past it. A request that the mill rolled past keeps
  its reason. These are compared with trying every order of a few slabs, with three planners and a mill
  that each know only some edits.
- Which requests are dropped for width, that none stays dropped needlessly, and the reason that each
  is given and keeps. These are compared with a slow model of the rules, on nodes that each know only
  some edits. So is the rule that new requests add no violation.
- With `enforce`, if the original queue is within the limits, and nobody forces, cancels or withdraws,
  the mill never rolls a violation, whatever fails.
- Each start records the slabs that lose their place, and a node then reports just what it would if
  the plant had listed them last.
- After a withdrawal, the waiting slabs are in the order that they'd have without the edit, given the
  same starts, and the requests that it had overruled come back. The exceptions are a request that a
  start has closed, which stays dropped, and a slab that has lost its place. The comparisons above are
  also run with withdrawals.
- With `enforce`, if the mill's queue has no violation ahead and it hears of no new edit, it rolls
  exactly that queue.
- The mill starts the first waiting slab of its queue, whenever there is one.
- Waiting slabs leave their original order only where a request makes them: no two neighbors could
  be put back, and requests that the original order already satisfies move nothing. Unless batches
  partly overlap, each slab in turn goes as early as it can.
- Under loss, repeats, delays, outages, crashes and half-finished saves, every node can recover, and
  they all come to hear everything.
- Without `enforce`, starting a slab doesn't reshuffle the others, or make a request that the mill
  knew of late. With it, a start can make a violation avoidable, and so cause a drop.
- Reading scenarios, and printing the queue, the violations and the reasons.
