# Notes
README.md explains the terms: shortage, full group, member, job, candidate and score.

## Rules that must always hold
1. Every page in use is charged to exactly one group, and no group uses more than its limit.
2. Batching is invisible: nobody is refused, reclaimed from or killed over charges that were only
   set aside.
3. Reclaim takes only disposable pages, in proportion to what each group can spare, and never takes
   a group below its minimum for a shortage above or beside it.
4. However many die, each victim comes from within the full group, and is never exempt. No other
   candidate's death would free more for that group.
5. No candidate dies for nothing. None is chosen while an earlier victim still has pages to give,
   while reclaim would do, or once there's room. All that a request kills held one same page, which
   it frees in the full group, and the deaths of fewer would have freed no page there.
6. A victim loses its private pages even if it never exits, and no living process loses a page to
   another's death. A page is private if just one living process holds it.
7. A request is only refused for want of memory if there's nothing to strip or reclaim in the full
   group, and no page there is winnable. A page is winnable if it's charged within the full group,
   and every living process that holds it is a member of that group.
8. A shortage at or above a job kills all its members or none.
9. A group's limit and minimum are the last ones that were accepted for it. A change alters no other
   group's, takes no page and kills nobody, and one that's refused changes nothing.
10. Neither the emergency path nor a change of a limit or a minimum allocates. Making room is never
    the first to write to a table's slot for a page, a group or a process, however many die. It may
    touch a few kilobytes of scratch space, and the page that's then granted may touch new memory.
11. Once an arbiter has been made, no run of allowed calls stops the program, however long it goes
    on. The one exception is for `Options` in which `pages + shares + min(pages, shares) +
    2 * processes` is over 2^32 - 3. `Arbiter.new` accepts those, but the 32-bit numbers of the
    blocks that record who holds what could then run out.
12. A program that adds the package as README.md says can be proved and released, with no extra step
    or option.
13. With no shortage, no single call to take, share or release a page takes longer as more pages are
    held.

## Other rules
- A charge stays with the taker's group until the page is freed, even if only outsiders hold it.
- Reclaim takes a shared page from all its holders, even exempt ones and ones in other groups.
- A limit may be above the parent's, and a minimum above the group's own limit.
- Whether a group is a job, and a process's group and exemption, are fixed when they're added.
- When sharers die, only the winnable pages that the fewest candidates hold count. The candidate
  that holds the most of them dies, with ties broken as for scores, and the choice is made again.
- A job's members all die, even those that hold nothing, and even once there's room. A process may
  be added to a job that was killed, even before its victims exit, and is a member.
- `job_score` is none unless the job has a member and would be a candidate for that group's
  shortage. A process's own `score` ignores jobs.
- Each `Kill` reports what that one death frees in the full group, which may be 0, and names the job
  that was chosen, if any.
- If the asker is among the victims, the others still die, and the request then fails as `:killed`.
- A victim may release pages and exit, but can't take or share any.
- A victim keeps its holds on pages that it shared with the living, and those that it got by sharing
  still count against `Options.shares`. Once the living let go, such a page stays charged until a
  shortage needs it or the victims release it. A living process may share it before then, and it
  then counts as new.
