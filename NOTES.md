# Notes

## Open questions about the spec
- **Which of two contradictory requests wins?** The spec only asks that it's the same everywhere.
  Here the newer one does, so a planner can change their mind by asking again.
- **Should a width violation block an edit?** The spec says to check and to print. So violations
  are reported, and they neither drop a request nor stop the mill.
- **Does a batch have an order?** Here it doesn't: its slabs roll back to back, in any order.
- **Can planners add slabs, or undo a cancellation?** The spec speaks of neither, so they can't.

## Rules that must always hold
1. Once a node knows that a slab has started, that slab stays where it is, whatever is edited and
   whatever crashes.
2. Every slab that isn't canceled is in the queue exactly once, and a canceled one isn't in it.
3. Nodes that have heard the same things show the same queue and the same dropped requests, and
   once the network works again, they all hear everything.
4. Every request is either carried out or reported with its reason. None is dropped if it could be
   carried out along with the newer ones that were kept.
5. An edit that a node has accepted is never lost.
6. Every width change beyond the plant's limits is reported, and no other is.
