# Notes

## Open questions
SPEC.md is silent on these. Each has the answer that the package gives today.

- **Should anyone die if no single death would free a page?** No. If every page is shared, as just
  after a fork, the request is refused and the host decides what to do. The cost is that processes
  which share all that they hold can't be chosen, however much that is. A bystander with one
  private page dies in their place. The alternative is to kill sharers until a page comes free.
- **Should a charge follow a shared page?** No. A page stays charged to the group that took it until
  it's freed, even if only outsiders still hold it. Moving the charge could push a group over its
  limit when it had asked for nothing.
- **May children's minimums add up to more than their parent's?** Yes, and each is honored in full.
  So minimums that are too generous turn reclaim into kills, and whoever sets them is trusted. The
  alternative is to scale them down to fit the parent's, as Linux does.
- **Does a parent's minimum protect against its child's own limit?** No. A shortage within a group
  counts as its own, so reclaim for a full child can take the parent under its minimum. Otherwise
  the child's processes would be killed while it still had disposable pages.
- **Does "allocates nothing" cover the page that's granted after an emergency?** No. Making room
  takes no memory from the system, but for a few kilobytes of scratch space. The new page's records
  may then be the first to touch part of a table, as any page's may. Writing every table at the
  start would take over ten times the memory that a busy host needs.
- **Should another arbiter's handle be refused?** It isn't always. Two arbiters number their handles
  alike, so `exit` with the wrong one's process can end an unrelated one. Refusing it would take an
  id from the host, and larger handles.
- **Should `Arbiter.new` refuse `Options` that are too large?** It doesn't. If the system won't
  grant the address space, the program stops as out of memory. With 24 GB, that happens for 2^30
  pages, or for 100,000 groups and processes with the largest `depth`. A fixed cap would turn away
  larger hosts.

## Rules that must always hold
1. Every page in use is charged to exactly one group, and no group uses more than its limit.
2. Batching is invisible: nobody is refused, reclaimed from or killed over charges that were only
   set aside.
3. Reclaim takes only disposable pages, in proportion to what each group can spare, and never takes
   a group below its minimum for another group's shortage.
4. A victim comes from within the group that hit its limit, is never exempt, and is the process
   whose death frees the most for that group.
5. Nobody is killed while an earlier victim still has pages to give, or while reclaim would do.
6. A victim loses its private pages even if it never exits, and no living process loses a page to
   another's death.
7. The emergency path allocates nothing, and is never the first to write to a table's slot for a
   page, a group or a process.

## Other rules
- If several groups on a path are at their limits, the shortage is the lowest one's.
- A minimum protects against shortages above the group, and not against the group's own limit. It
  protects pages from reclaim, and doesn't protect processes from being killed.
- Reclaim frees up to 1/128 of the full group's limit at a time (`Options.reclaim_divisor`), and a
  group's oldest disposable pages go first. It takes a shared page from all its holders, even exempt
  ones and ones in other groups.
- A page is private if just one living process holds it. A victim's hold doesn't count.
- Between equal scores, the newest process is the victim.
- A victim may release pages and exit, but can't take or share any.
- A victim keeps its holds on pages that it shared with the living. Once they let go, such a page
  stays charged until a shortage needs it or the victims release it. A living process may share it
  before then, and it then counts as new.
- A disposable page that everyone has released is freed, and isn't kept as a cache.
- A group's limit and minimum, and a process's group and exemption, are fixed when they're added.
- Each count in `Options` can be at most 2^30, since links are 32 bits wide.
