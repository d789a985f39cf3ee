# Reviews

## 2027-01-07, at c3815ac
One bug was found. The program wasn't changed.

### Bug: `take_page` panics after many groups have each filled their limit with disposable pages
The author of resizing reported this too, and it hasn't been mended.

**Input.** Tenants run one after another. Each fills an eighth of the machine with cache, asks for
one page more, and exits. Their groups are kept. This takes about 90 s:

```stet
var memory = Arbiter.new(Options { pages: 1 << 24, groups: 80_000, processes: 16, shares: 0 })
for _ in 0..2052 {
  process = memory.add_process(memory.add_group(memory.root(), limit: 1 << 21))
  for _ in 0..=1 << 21 { _ = memory.take_page(process, :disposable, _ => {}) }
  memory.exit(process)
}
```

**Right answer.** Every request gets its page, and each tenant's last one first reclaims 16,384 of
its own. Every value is allowed, and the machine is empty when each tenant starts, so the 2,048th
should fare as the first did.

**What it did.** A request of the 2,048th tenant stopped the program:

```
stopped: Convert at core/groups.stet:343
The value doesn't fit the type it's converted to.
```

If each group is removed after its process exits, all 2,052 finish.

### For the owner to decide
README.md or NOTES.md allows each of these, but each could hurt a host. All were tried.

1. **A tenant that's full of cache can't move to a smaller plan.** With 10,000 disposable pages in a
   group, a limit of 5,000 is refused as `:limit_below_usage`. So is a limit of 50 for a group whose
   100 pages are all held by a stuck victim alone. A cache normally sits at its limit, and no call
   asks for reclaim, so the host has to pick and release the pages itself. This is the open question
   in NOTES.md.
2. **One request can take minutes after a fork bomb.** 100,000 processes that aren't in a job share
   the one page of a full machine. The request that kills them took 131 s. In a job, it took 33 ms.
3. **Forked jobs slow every kill, even of someone else.** 1,000 groups of 8 workers each share 4,000
   pages, and a lone leaker fills the rest of the machine. Killing the leaker took 1.3 ms. If those
   groups are jobs, it took 0.8 s, and as long again each time that the leaker came back.
4. **A refusal can cost most of a second, every time.** If an exempt process shares all 16 million
   pages with one that asks for another, each retry takes 0.75 s.
5. **A stuck victim keeps its shares.** One that had used all of `Options.shares` on a living
   process's pages still had them after it was killed, so another process's `share_page` was refused
   as `:too_many_shares`. Killing gives no relief from that until the host calls `exit`.

Two gaps that the owner has already accepted are as described. `exit` with another arbiter's handle
silently ended this arbiter's process. `Arbiter.new` stopped the program for 2^30 pages with 24 GB,
and for 2^29 too, while 2^28 worked.

### What else was tried
None of this gave a wrong answer.

- A new model, written from NOTES.md, judged every answer and event of 92 million random calls on
  600 machines. They had 0 to 2,000 pages, tables as small as allowed, jobs, forks, stuck victims,
  resizing up to 2^56, and stale handles. That came to 1.1 million reclaims, 20,000 killed
  candidates, and 624 requests in which sharers died in turn.
- Each of those runs gave the same output with a `charge_batch` of 1, 3, 64 and 2^30.
- About 20 million pages were taken, shared, released and reclaimed among 100,000 processes, and
  checked against the host's own table of indexes.
- Among 100,000 processes with equal scores, 10,000 died, newest first.
- Reclaiming 555,000 pages one at a time left nine nested groups within 2 pages of their exact
  proportions.
- README.md's first example, from a project that added the package.

### What's called proved
In a scratch copy, every claim was still proved with all three of these slips: `notify` names the
wrong victim, a removed group's handle reaches the group that took its place, and so does an exited
process's. README.md now says beside the proofs that these are only tested.
