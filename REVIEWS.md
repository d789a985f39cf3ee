# Reviews

## 2027-01-07, second review, at 0f9fa63
One new bug was found. The program wasn't changed, so the first review's panic is still open too.

### Bug: a program that imports the package and calls `take_page` can't be released
**Input.** Make a project with `stet new host tool`, and run `stet add DIR local/arbiter` there.
Replace its sample code, tests and script with README.md's first example, as src/main.stet. Then run
`stet release`. This was with stet 20270105-b000e3838.

**Right answer.** It builds out/main. SPEC.md asks for a package that other programs import, these
are README.md's own instructions, and a release is how a Stet program ships. The example has no
claim or `must` line of its own.

**What it did.** It failed after 40 s, and built nothing. Its report begins, in short:

```
release: FAILED: the claim at deps/local.arbiter/candidates.stet:139 isn't proved.
deps/local.arbiter/candidates.stet:139: not proved: the proof obligation on core/groups.stet:266 isn't proved.
deps/local.arbiter/candidates.stet:139: not proved: the proof obligation on core/groups.stet:280 isn't proved.
  90 more claims are held up by this one
```

- The host's `stet prove` fails in the same way, with or without `--thorough`, so its CI would too.
- Releasing also fails for demo/main.stet as the host, for a host with one `take_page` and an empty
  `notify`, and in a bare project with `--fresh`. A host that just adds a process and exits it is
  released.
- The host's `stet run`, `stet test`, `stet build` and `stet prove deps` all pass.
- The gate doesn't see it. Within the package, `stet prove --thorough` passes, and so does
  `stet release --no-tests`, of the package or of demo/main.stet.
- It isn't new with resizing or jobs. A host of 15c0dc3 fails at the same claim, and one of 7382336
  at core/abandoned.stet:39. Whether the package or the toolchain is at fault wasn't worked out.

### For the owner to decide
README.md or NOTES.md allows the first four, and neither mentions the fifth. All were tried.

1. **A leaker that forks outlives every bystander.** On a machine of 100,000 pages, 100 tenants hold
   10 pages each, and a leaker shares each page that it takes with its child. All 100 were killed
   before the pair. If the pair is a job, only it dies. But if the child is exempt, as a supervisor
   might be, all 100 die even then, the leaker lives, and its request is refused.
2. **An outsider can use up a tenant's limit for good.** A process in a group with a limit of 1
   shares 99 pages of a tenant whose limit is 100, and their taker exits. Each of the tenant's next
   1,000 processes was killed on asking for its second page. The outsider's group uses 0, and the
   tenant can't be removed.
3. **A child's minimum gives a tenant protection that it wasn't granted.** On a machine of 1,000
   pages, a tenant with a minimum of 0 has a child with a minimum of 1,000 and 450 disposable pages.
   When it asked for another, a neighbor with 550 essential pages and a minimum of 600 was killed.
4. **Idle groups make the last spare page slow.** With one disposable page on a full machine, taking
   10,000 more in turn took 3 ms. With 100,000 empty groups in the root, it took 6 s.
5. **An ordinary call can stall for a second or two, with no shortage.** Two processes in one group
   took turns to replace disposable pages at random, on a machine of 2^24 pages that was 90% full.
   The slowest `take_page` took 1 s. As 20 workers came to share 2^20 pages, the slowest
   `share_page` took 1.8 s. README.md gives only averages for these calls.

### What else was tried
None of this gave a wrong answer.

- Another new model judged 75 million calls on 4,070 machines, aimed at what the first review's
  seldom reached: pages with dozens of holders, trees up to 59 deep, stuck victims, and a
  `reclaim_divisor` from 1 to 2^30. Sharers died in turn in 37,000 requests, up to 58 candidates in
  one. Pages that had been left to victims were shared again 69,000 times. Each of 548,000 reclaims
  was checked for its size, its proportions at every level, and taking the oldest pages.
- A host made and dropped 500 arbiters of 2^24 pages, and killed a job in each, within 14 MB. Its
  own tests could use an arbiter of that size too.
- A job that's 10,000 groups deep, with a process in each, died in 1.7 s.

## 2027-01-07, at c3815ac
One bug was found. The program wasn't changed.

### Bug: `take_page` panics after many groups have each filled their limit with disposable pages
The author of resizing reported this too, and it hasn't been mended.

**Input.** Tenants run one after another. Each fills an eighth of the machine with cache, asks for
one page more, and exits. Their groups are kept. This takes about 90 s:

```stet
var memory = Arbiter.new(Options { pages: 1 << 24, groups: 80_000, processes: 16, shares: 0 })
for _ in 0..2052 {
  process = memory.add_process(memory.add_group(memory.root(), limit: 1 << 21))
  for _ in 0..=1 << 21 { _ = memory.take_page(process, :disposable, _ => {}) }
  memory.exit(process)
}
```

**Right answer.** Every request gets its page, and each tenant's last one first reclaims 16,384 of
its own. Every value is allowed, and the machine is empty when each tenant starts, so the 2,048th
should fare as the first did.

**What it did.** A request of the 2,048th tenant stopped the program:

```
stopped: Convert at core/groups.stet:343
The value doesn't fit the type it's converted to.
```

If each group is removed after its process exits, all 2,052 finish.

### For the owner to decide
README.md or NOTES.md allows each of these, but each could hurt a host. All were tried.

1. **A tenant that's full of cache can't move to a smaller plan.** With 10,000 disposable pages in a
   group, a limit of 5,000 is refused as `:limit_below_usage`. So is a limit of 50 for a group whose
   100 pages are all held by a stuck victim alone. A cache normally sits at its limit, and no call
   asks for reclaim, so the host has to pick and release the pages itself. This is the open question
   in NOTES.md.
2. **One request can take minutes after a fork bomb.** 100,000 processes that aren't in a job share
   the one page of a full machine. The request that kills them took 131 s. In a job, it took 33 ms.
3. **Forked jobs slow every kill, even of someone else.** 1,000 groups of 8 workers each share 4,000
   pages, and a lone leaker fills the rest of the machine. Killing the leaker took 1.3 ms. If those
   groups are jobs, it took 0.8 s, and as long again each time that the leaker came back.
4. **A refusal can cost most of a second, every time.** If an exempt process shares all 16 million
   pages with one that asks for another, each retry takes 0.75 s.
5. **A stuck victim keeps its shares.** One that had used all of `Options.shares` on a living
   process's pages still had them after it was killed, so another process's `share_page` was refused
   as `:too_many_shares`. Killing gives no relief from that until the host calls `exit`.

Two gaps that the owner has already accepted are as described. `exit` with another arbiter's handle
silently ended this arbiter's process. `Arbiter.new` stopped the program for 2^30 pages with 24 GB,
and for 2^29 too, while 2^28 worked.

### What else was tried
None of this gave a wrong answer.

- A new model, written from NOTES.md, judged every answer and event of 92 million random calls on
  600 machines. They had 0 to 2,000 pages, tables as small as allowed, jobs, forks, stuck victims,
  resizing up to 2^56, and stale handles. That came to 1.1 million reclaims, 20,000 killed
  candidates, and 624 requests in which sharers died in turn.
- Each of those runs gave the same output with a `charge_batch` of 1, 3, 64 and 2^30.
- About 20 million pages were taken, shared, released and reclaimed among 100,000 processes, and
  checked against the host's own table of indexes.
- Among 100,000 processes with equal scores, 10,000 died, newest first.
- Reclaiming 555,000 pages one at a time left nine nested groups within 2 pages of their exact
  proportions.
- README.md's first example, from a project that added the package.

### What's called proved
In a scratch copy, every claim was still proved with all three of these slips: `notify` names the
wrong victim, a removed group's handle reaches the group that took its place, and so does an exited
process's. README.md now says beside the proofs that these are only tested.
