# Notes

## Open questions
- **Is a result that ties on some measures and loses on the rest "beaten"?** Here it is. One result
  beats another if it's no worse on any measure and better on at least one. Requiring it to be better
  on all of them would give the same total, but would keep results that nobody would choose.
- **Do discarded results count against a unique contribution?** Here they don't, since the spec
  discards them first. A contribution is the volume that no other *kept* result covers. So deleting a
  row can cost less than its contribution, if a result that it had beaten takes its place.

## Rules that must always hold
1. The volume is exact, however large, and space that several results cover is counted once.
2. Adding a result never lowers the total.
3. Adding a duplicate never changes the total.
4. An acceptable result is discarded only if another beats it, and discarding loses no volume.
5. The shortlist never contains a result that another result beats.
6. Each pick on the shortlist adds at least as much volume as any other result would have.
7. A batch is credited with a tradeoff of its own only if no other batch matches or beats it.
