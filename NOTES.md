# Notes

## Open questions about the spec
None.

## Rules that must always hold
1. Once a node knows that a slab has started, that slab stays where it is, whatever is edited and
   whatever crashes.
2. Every slab that isn't canceled is in the queue exactly once, and a canceled one isn't in it. A
   cancellation that's withdrawn doesn't count.
3. Nodes that have heard the same things show the same queue and the same dropped requests, and
   once the network works again, they all hear everything.
4. Every request is either carried out or reported with its reason. None is dropped if it could be
   carried out along with the newer ones that were kept, in full or in part, except that it can
   be withdrawn, it stays overruled once the mill has rolled past it, and with `enforce` it can be
   dropped for width.
5. An edit that a node has accepted is never lost.
6. Every width change beyond the plant's limits is reported, and no other is.
7. With `enforce`, no node's queue ever has an avoidable violation, so the mill never rolls one.
8. If the mill's queue has no violation ahead, and the mill learns of no new edit, it rolls exactly
   that queue.
9. A withdrawal takes back only the edit that it names. Another edit that asks the same still counts.
10. With `enforce`, if the original queue is within the limits, and nobody forces, cancels or
    withdraws, the mill never rolls a violation.

## Other rules

### The order of the waiting slabs
- "Put A before B" brings A forward, with whatever has to go with it, and doesn't send B back. Slabs
  that are brought forward together keep their order if they can. A batch gathers where its
  earliest slab was.
- Once a slab of a kept batch starts, the rest go next, unless the batch is then dropped for width.

### Late requests and canceled slabs
- A request that the mill happened to satisfy counts as kept, even if the mill hadn't heard of it.
- If the mill split a batch before hearing of it, it's reported as late, with the slab just before the
  last split. The part after that stays together if it can. If that part is overruled or dropped for
  width, the batch is still listed as late, without "but the rest stay together".
- What's left of a late batch can overrule an older request that came in time. With A and then X
  started, `batch A B C` is late, but B and C stay together, so an earlier `put B before Y` is dropped
  if `put Y before C` is kept.
- A cancellation beats any ordering request, however new. A batch goes on without its canceled
  slabs, and is dropped if fewer than two are left.

### Dropped requests, and when they come back
- A dropped request overrules nothing. It comes back once its rivals are dropped or withdrawn, its
  canceled slab returns, or other edits make it safe. If its slab only returns after the mill has
  rolled past the request, it's late.
- A request can't come back once a start *closes* it. Any start does that if the mill has dropped it for
  width, and if the mill has it overruled, the start that rolls past it does. On every node that hears of
  that start, it stays dropped, with the reason that the mill had then, even if the edits that caused the
  drop are later overruled, spoiled or withdrawn. So a report can say "overruled by" an edit that it also
  lists as dropped. A closed batch is given up whole, even if some of it could stay together. The planner
  may ask again.
- A closed request counts as kept after all once it's true however the waiting slabs are ordered. For
  `put A before B`, that's when A starts ahead of B. For a batch, it's when its slabs have all started
  back to back, apart from any that are canceled.

### Withdrawals
- A withdrawal is an edit too, with the node's next number. It's refused, and uses no number, if the
  node has made no such edit yet, or that's already withdrawn, or is itself a withdrawal.
- A withdrawal is always listed as kept, and the edit that it names as withdrawn, under "Edits dropped
  for other reasons". That holds even if the edit was late, overruled, dropped for width or closed, or
  if the mill has already rolled it, so that nothing moves.
- A slab that returns after the mill has rolled past it goes next, unless a request moves it, or it has
  lost its place.

### Forced requests
- A forced request has no higher rank than any other, and can be late or overruled. `force` is accepted
  with or without `enforce`, and the report shows it wherever it quotes the request.

### Drops for width, with `enforce`
- A violation is *avoidable* if its second slab hasn't started, and the same two slabs wouldn't be
  neighbors, in that order, in the queue given by just the starts, the cancellations and the kept
  forced requests. The rest of a late forced batch counts as kept if it stays together.
- A merge with no avoidable violation stands, even where requests are only safe together. Otherwise,
  until none is left, take the first. Of the kept, unforced requests whose removal alone would end it,
  drop the one that leaves the fewest violations ahead of the mill, and on a tie the oldest. A violation
  that would stay, but no longer be avoidable, doesn't count as ended for this.
- If no one request would do, requests are dropped oldest first until the violation ends or is no longer
  avoidable, and then those that made no difference come back.
- Nothing stays dropped needlessly: bringing back any one request that's dropped for width, and isn't
  closed, would give an avoidable violation, and the first of those is its reason. If only one of two
  can come back, the newer is tried first.
- A start or a withdrawal can cause a drop. If X to Y is too steep in the original queue, and a request
  brings both forward, it's dropped once X starts, even if the change that follows instead is steeper.
  A request that was only safe along with a withdrawn one is dropped too.

### New requests, with `enforce`
- An unforced put or batch is *new* if the mill hadn't heard of it at its latest start that the node
  knows of. That includes the mill's own later edits. Before the first start, none is new.
- If the usual drops would leave a violation ahead that the queue wouldn't have without the new
  requests, the drops are chosen again. Any such violation is then avoidable too. That choice begins
  with the drops that there would be without the new requests, and drops only new ones. An old one that
  it began with still comes back if it's safe.

### Losing a place, with `enforce`
- A slab that's canceled on the mill *loses its place* when the mill starts a later slab of the original
  queue, no slab that's earlier than the canceled one is left waiting, and it couldn't follow the slab
  just started within the limits. On every node that hears of that start, it then counts as last in the
  original queue, for every rule, including this one. Several such slabs keep their original order,
  whichever lost its place first.

### Crashes
- A node that's down refuses edits and starts. The run says only that it's down, and goes on without
  retrying them.
- A random crash lasts one to three ticks, and a scripted one lasts until `restart`.

### Input and output
- A number above 2^56 is bad input.
- Width changes between slabs that have both started are reported too, and marked as such.

### Speed
- A shift of 1,000 slabs is long enough, and heavily tangled requests or overlapping batches may be
  slow.
- Otherwise, 200 slabs and 200 edits play within a few seconds. So do 1,000 slabs with 1,000 requests in
  small, separate groups, in any order, even if they're repeated, or spanned by a request that's already
  true.
