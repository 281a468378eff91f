# Notes

## Open questions
- Does a handover beyond reach refuse the whole scene, or only that event? The whole scene, for now:
  later events count on it, so skipping it would tell a story that the author didn't write.
- Does a rider go down with a turtle that dives? She does, for now. Only an event changes a carrier,
  so the author says when she falls off.

## Rules that must always hold
1. Nothing jumps position when its carrier changes.
2. Each thing has at most one carrier.
3. Nothing ever carries itself, even indirectly.
4. A handover beyond reach is refused, with its time and distance.
5. What's carried goes wherever its carrier goes.
6. A released thing starts off with the speed that it had.
