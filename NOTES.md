# Notes

## Open questions about the spec
- **Which of two contradictory requests wins?** The spec only asks that it's the same everywhere.
  Here the newer one does, so a planner can change their mind by asking again.
- **Should a width violation block an edit?** The spec says to check and to print. So violations
  are reported, and they neither drop a request nor stop the mill.
- **Does a batch have an order?** Here it doesn't: its slabs roll back to back, in any order.
- **Can planners add slabs, or undo a cancellation?** The spec speaks of neither, so they can't.
- **Which reason does a request get once the mill has rolled past it?** Here it keeps the mill's, even
  if an edit that the mill hadn't heard of later overrules or cancels the rivals that it blames. So a
  report can say "overruled by" an edit that it also lists as dropped. It could be called late instead.
- **Should what's left of a late batch overrule an older request that came in time?** Here it does, as
  the newer of the two. With A and then X started, `batch A B C` is late, but B and C stay together, so
  an earlier `put B before Y` is dropped if `put Y before C` is kept. It could rank last instead.
- **Should a planner's many offline edits beat another's later one?** Nodes share no clock, so here
  ann's third edit beats bob's first if neither had heard of the other's, even if his came hours later.
- **How long can a shift be?** The spec gives no size. README.md says where runs get slow.

## Rules that must always hold
1. Once a node knows that a slab has started, that slab stays where it is, whatever is edited and
   whatever crashes.
2. Every slab that isn't canceled is in the queue exactly once, and a canceled one isn't in it.
3. Nodes that have heard the same things show the same queue and the same dropped requests, and
   once the network works again, they all hear everything.
4. Every request is either carried out or reported with its reason. None is dropped if it could be
   carried out along with the newer ones that were kept, in full or in part.
5. An edit that a node has accepted is never lost.
6. Every width change beyond the plant's limits is reported, and no other is.

## Other rules
- "Put A before B" brings A forward, with whatever has to go with it, and doesn't send B back. Slabs
  that are brought forward together keep their order if they can. A batch gathers where its
  earliest slab was.
- A request that the mill happened to satisfy counts as kept, even if the mill hadn't heard of it.
- A cancellation beats any ordering request, however new. A batch goes on without its canceled
  slabs, and is dropped if fewer than two are left.
- Once a slab of a kept batch starts, the rest go next. If the mill split the batch before hearing
  of it, it's reported as late, with the slab just before the last split. The part after that stays
  together if it can.
- An overruled request comes back if its rivals are dropped in time. Once the mill has rolled past
  it, it stays overruled, for the reason that the mill had then, and isn't called late. But a batch
  is kept after all if the slabs that the mill left behind are canceled, and the rest were together.
- A node that's down refuses edits and starts. The run says so and goes on, and doesn't retry them.
- A random crash lasts one to three ticks, and a scripted one lasts until `restart`.
- Width changes between slabs that have both started are reported too, and marked as such.
