# Notes

## Open questions
None.

## Rules that must always hold
1. Every page in use is charged to exactly one group, and no group uses more than its limit.
2. Batching is invisible: nobody is refused, reclaimed from or killed over charges that were only
   set aside.
3. Reclaim takes only disposable pages, in proportion to what each group can spare, and never takes
   a group below its minimum for another group's shortage.
4. However many die, each victim comes from within the group that hit its limit, and is never
   exempt. No other process's death would free more for that group.
5. Nobody is killed while an earlier victim still has pages to give, or while reclaim would do.
6. A victim loses its private pages even if it never exits, and no living process loses a page to
   another's death.
7. The emergency path allocates nothing, and is never the first to write to a table's slot for a
   page, a group or a process. That holds however many die.
8. A request is only refused for want of memory if there's nothing to strip or reclaim in the full
   group, and no page there is winnable. A page is winnable if it's charged within the full group,
   and every living process that holds it is within that group and isn't exempt.
9. Nobody dies for nothing. Everyone whom a request kills held one same page, which that request
   frees in the full group, and fewer deaths would have freed no page there.

## Other rules
- If several groups on a path are at their limits, the shortage is the lowest one's.
- A minimum protects against shortages above the group, and not against the group's own limit. It
  protects pages from reclaim, and doesn't protect processes from being killed.
- A parent's minimum doesn't protect against its child's own limit, so reclaim for a full child can
  take the parent under its minimum.
- Children's minimums may add up to more than their parent's, and each is honored in full.
- A charge stays with the taker's group until the page is freed, even if only outsiders hold it.
- Reclaim frees up to 1/128 of the full group's limit at a time (`Options.reclaim_divisor`), and a
  group's oldest disposable pages go first. It takes a shared page from all its holders, even exempt
  ones and ones in other groups.
- A page is private if just one living process holds it. A victim's hold doesn't count.
- Between equal scores, the newest process is the victim.
- If no single death would free a page, sharers die in turn. Of the winnable pages, only those with
  the fewest living holders count. The process that holds the most of them is killed, or the newest
  in a tie, and the choice is made again until a death frees a page in the full group.
- The host is told of each kill, and then of the pages that it strips, before the next kill. Each
  reports what that one death frees in the full group, which is 0 for all but the last.
- If the asking process is among the victims, the killing still goes on until a page is freed, and
  the request then fails as killed.
- A victim may release pages and exit, but can't take or share any.
- A victim keeps its holds on pages that it shared with the living. Once they let go, such a page
  stays charged until a shortage needs it or the victims release it. A living process may share it
  before then, and it then counts as new.
- A disposable page that everyone has released is freed, and isn't kept as a cache.
- A group's limit and minimum, and a process's group and exemption, are fixed when they're added.
- Each count in `Options` can be at most 2^30, since links are 32 bits wide.
- `Options` that the system has no address space for may stop the program.
- The page that's granted after an emergency may touch new memory. Making room may not, but for a
  few kilobytes of scratch space.
- A handle is for the arbiter that made it, and another needn't refuse it.
