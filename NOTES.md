# Notes

## Rules that must always hold
1. Every page in use is charged to exactly one group, and no group uses more than its limit.
2. Batching is invisible: nobody is refused, reclaimed from or killed over charges that were only
   set aside.
3. Reclaim takes only disposable pages, in proportion to what each group can spare, and never takes
   a group below its minimum for another group's shortage.
4. However many die, each victim comes from within the group that hit its limit, and is never
   exempt. No other candidate's death would free more for that group.
5. No candidate is chosen while an earlier victim still has pages to give, while reclaim would do,
   or once there's room.
6. A victim loses its private pages even if it never exits, and no living process loses a page to
   another's death.
7. The emergency path allocates nothing, and is never the first to write to a table's slot for a
   page, a group or a process. That holds however many die, and however large a job is.
8. A request is only refused for want of memory if there's nothing to strip or reclaim in the full
   group, and no page there is winnable. A page is winnable if it's charged within the full group,
   and every living process that holds it is within that group and isn't exempt.
9. No candidate dies for nothing. Every candidate that a request kills held one same page, which
   that request frees in the full group, and the deaths of fewer would have freed no page there.
10. A shortage at or above a job kills all its members or none. They are its living processes that
    aren't exempt, including those in groups below it.
11. A group's limit and minimum are the last ones that were accepted for it, and no change alters
    another group's. A change that's refused changes nothing.
12. Changing a limit or a minimum takes no page from anyone, kills nobody and allocates nothing.
13. Once an arbiter has been made, no run of allowed calls stops the program, however long it goes
    on. The one exception is for `Options` in which `pages + shares + min(pages, shares) +
    2 * processes` is over 2^32 - 3. `Arbiter.new` accepts those, but the 32-bit numbers of the
    blocks that record who holds what could then run out.
14. A program that adds the package as README.md says can be proved and released, with no extra step
    or option.
15. With no shortage, no single call to take, share or release a page takes longer as more pages are
    held.

A candidate is what a shortage chooses among. Each process that may be killed belongs to the highest
job from its own group up to the full one, counting both, or else is a candidate by itself.

## Other rules
- If several groups on a path are at their limits, the shortage is the lowest one's.
- A minimum protects against shortages above the group, and not against the group's own limit. It
  protects pages from reclaim, and doesn't protect processes from being killed.
- A parent's minimum doesn't protect against its child's own limit, so reclaim for a full child can
  take the parent under its minimum.
- Children's minimums may add up to more than their parent's, and each is honored in full.
- A charge stays with the taker's group until the page is freed, even if only outsiders hold it.
- Reclaim frees up to 1/128 of the full group's limit at a time (`Options.reclaim_divisor`), and a
  group's oldest disposable pages go first. It takes a shared page from all its holders, even exempt
  ones and ones in other groups.
- A page is private if just one living process holds it. A victim's hold doesn't count.
- A candidate's score is how many pages charged within the full group its members hold, and no other
  living process does. Between equal scores, the one with the newest member dies.
- A job's members die newest first, even those that hold nothing, and even once there's room.
- If no score is above 0, sharers die in turn. Of the winnable pages, only those that the fewest
  candidates hold count. The candidate that holds the most of them dies whole, with ties as above,
  and the choice is made again until a page is freed in the full group.
- The host is told of each kill, and then of the pages that it strips, before the next kill. Each
  reports what that one death frees in the full group, and names the job that was chosen, if any.
- If the asking process is among the victims, the killing still goes on until a page is freed and
  the whole job is dead, and the request then fails as killed.
- A process may be added to a job that was killed, even before its victims exit, and is a member.
- A job's score for a group is none unless it would be a candidate, with at least one member, for
  that group's shortage. A process's own score ignores jobs.
- A victim may release pages and exit, but can't take or share any.
- A victim keeps its holds on pages that it shared with the living. Once they let go, such a page
  stays charged until a shortage needs it or the victims release it. A living process may share it
  before then, and it then counts as new.
- A disposable page that everyone has released is freed, and isn't kept as a cache.
- Whether a group is a job, and a process's group and exemption, are fixed when they're added. The
  root is never a job.
- A group's limit or minimum may be changed to any value that it could be added with, except a limit
  below its usage, even if the pages are disposable or only victims hold them. Shortages and reclaim
  go by the new value from the next request on.
- The root's limit is the machine's pages, and its minimum is 0. Changing either is refused, even to
  the value that it has.
- Each count in `Options` can be at most 2^30, since links are 32 bits wide.
- `Options` that the system has no address space for may stop the program.
- The page that's granted after an emergency may touch new memory. Making room may not, but for a
  few kilobytes of scratch space.
- A handle is for the arbiter that made it, and another needn't refuse it.
