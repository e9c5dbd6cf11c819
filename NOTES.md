# Notes

## Open questions about the spec
None.

## Settled by the owner
- Of two contradictory requests, the newer wins, so a planner can change their mind by asking again.
- Width violations are reported, and never stop the mill. They only drop requests with `enforce`.
- A batch has no order: its slabs roll back to back, in any order.
- Planners can't add slabs. They can undo a cancellation of their own, by withdrawing it.
- A request that the mill has rolled past keeps the mill's reason, even if an edit that the mill
  hadn't heard of later overrules or cancels the rivals that it blames. So a report can say
  "overruled by" an edit that it also lists as dropped.
- What's left of a late batch can overrule an older request that came in time. With A and then X
  started, `batch A B C` is late, but B and C stay together, so an earlier `put B before Y` is dropped
  if `put Y before C` is kept.
- Nodes share no clock, so ann's third edit beats bob's first if neither had heard of the other's,
  even if his came hours later.
- A shift of 1,000 slabs is long enough, and heavily tangled requests or overlapping batches may be
  slow.
- When no single drop would end a violation, requests are dropped oldest first until it ends, and then
  those that made no difference come back.
- If only one of two needlessly dropped requests can come back, the newer is tried first.
- A violation that stays, but is no longer avoidable, hasn't ended. So a request whose removal really
  ends it goes first.
- The mill has rolled a dropped request "as asked" as soon as the starts leave no other way: for
  `put A before B` when A starts ahead of B, and for a batch when its last slab starts.
- A start can make a violation avoidable. If X to Y is too steep in the original queue, and a request
  brings both forward, it's dropped once X starts, even if the change that follows instead is steeper.
- A withdrawal doesn't bring back a request whose drop a start has made final, even if the withdrawn
  edit caused it. The planner may ask again.
- A withdrawal is never late. If the mill has already rolled the edit, that's listed as withdrawn and
  the withdrawal as kept, though nothing moves.
- An overruled batch that the mill has rolled past stays given up, even if some of it could stay
  together.

## Rules that must always hold
1. Once a node knows that a slab has started, that slab stays where it is, whatever is edited and
   whatever crashes.
2. Every slab that isn't canceled is in the queue exactly once, and a canceled one isn't in it. A
   cancellation that's withdrawn doesn't count.
3. Nodes that have heard the same things show the same queue and the same dropped requests, and
   once the network works again, they all hear everything.
4. Every request is either carried out or reported with its reason. None is dropped if it could be
   carried out along with the newer ones that were kept, in full or in part, except that it can
   be withdrawn, it stays overruled once the mill has rolled past it, and with `enforce` it can be
   dropped for width.
5. An edit that a node has accepted is never lost.
6. Every width change beyond the plant's limits is reported, and no other is.
7. With `enforce`, no node's queue ever has an avoidable violation, so the mill never rolls one.
8. If the mill's queue has no violation ahead, and the mill learns of no new edit, it rolls exactly
   that queue.
9. A withdrawal takes back only the edit that it names. Another edit that asks the same still counts.
10. With `enforce`, if the original queue is within the limits, and nobody forces, cancels or
    withdraws, the mill never rolls a violation.

## Other rules
- "Put A before B" brings A forward, with whatever has to go with it, and doesn't send B back. Slabs
  that are brought forward together keep their order if they can. A batch gathers where its
  earliest slab was.
- A request that the mill happened to satisfy counts as kept, even if the mill hadn't heard of it.
- A cancellation beats any ordering request, however new. A batch goes on without its canceled
  slabs, and is dropped if fewer than two are left.
- Once a slab of a kept batch starts, the rest go next, unless it's then dropped for width. If the
  mill split the batch before hearing of it, it's reported as late, with the slab just before the last
  split. The part after that stays together if it can.
- An overruled request comes back if its rivals are dropped in time. Once the mill has rolled past
  it, it stays overruled, for the reason that the mill had then, and isn't called late. But a batch
  is kept after all if the slabs that the mill left behind are canceled, and the rest were together.
- A node that's down refuses edits and starts. The run says so and goes on, and doesn't retry them.
- A random crash lasts one to three ticks, and a scripted one lasts until `restart`.
- Width changes between slabs that have both started are reported too, and marked as such.
- A forced request ranks as usual, and can be late or overruled. The report shows `force` wherever it
  quotes one. Only `put` and `batch` can be forced, with or without `enforce`.

Withdrawals:
- A node can withdraw its own put, batch or cancellation, forced or not. The withdrawal is an edit too,
  with the node's next number. Other edits keep their numbers and ranks.
- The waiting slabs go where they'd be without the withdrawn edit, and requests that it had overruled
  or spoiled come back. With `enforce`, one that was only safe along with it is dropped for width.
- A slab that returns after the mill has rolled past it goes next, unless a request moves it, or with
  `enforce` it has lost its place.
- A request can't come back once the mill has rolled past it. If it was overruled, it keeps that
  reason, and may name a withdrawn edit. If it had lost a slab to the cancellation, it's now late.
- A withdrawn edit is always listed as withdrawn, under "Edits dropped for other reasons", even if it
  was late, overruled or dropped for width. The withdrawal is always listed as kept.
- A withdrawal is refused, and uses no number, if the node has made no such edit yet, or it's already
  withdrawn, or is itself a withdrawal. A node that's down only says that it's down.
- A number above 2^56 is bad input after `withdraw`, as it is anywhere in a scenario.

With `enforce`:
- A violation is *avoidable* if its second slab hasn't started, and the same two slabs wouldn't be
  neighbors, in that order, in the queue given by just the starts, the cancellations and the kept
  forced requests. The rest of a late forced batch counts as kept if it stays together.
- A merge with no avoidable violation stands, even where requests are only safe together. Otherwise,
  until none is left, take the first. Of the kept, unforced requests whose removal alone would end it,
  drop the one that leaves the fewest violations ahead of the mill, and on a tie the oldest. If no one
  request would do, drop as many as it takes.
- An unforced put or batch is *new* if the mill hadn't heard of it at its latest start that the node
  knows of. That includes the mill's own later edits. Before the first start, none is new.
- If the usual drops would leave a violation ahead that the queue wouldn't have without the new
  requests, the drops are chosen again. Any such violation is then avoidable too. That choice begins
  with the drops that there would be without the new requests, and drops only new ones. An old one that
  it began with still comes back if it's safe.
- Cancellations and forced requests are never dropped for width.
- A request that's dropped for width overrules nothing, so what it had overruled can come back.
- Nothing stays dropped needlessly: bringing back any one such request would give an avoidable
  violation, and the first of those is its reason. A late batch whose rest is dropped for width is
  still listed as late, without "but the rest stay together".
- A request that's dropped for width comes back if other edits make it safe, until the mill starts
  any slab. What the mill then has dropped for width stays dropped, with the reason that it had then,
  on every node that hears of the start. It only counts as kept if the mill rolls it as asked anyway.
  The planner may ask again.
- A slab that's canceled on the mill *loses its place* when the mill starts a later slab of the original
  queue, no slab that's earlier than the canceled one is left waiting, and it couldn't follow the slab
  just started within the limits. On every node that hears of that start, it then counts as last in the
  original queue, for every rule, including this one. Several such slabs keep their original order,
  whichever lost its place first.
- A shift of 200 slabs and 200 edits plays within a few seconds, unless many of its batches overlap.
- So do 1,000 slabs with 1,000 requests in small, separate groups, in any order, even if they're
  repeated, or spanned by a request that's already true.
