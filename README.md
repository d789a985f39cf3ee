# arbiter
This Stet package keeps account of the memory that simulated processes use, and decides what to do
when it runs out. Your program, the *host*, says when a process takes, shares or releases a page.
The arbiter charges each page to one group in a tree. When a group reaches its limit, the arbiter
takes back disposable pages if it can, and otherwise chooses whom to kill.

## Using it
Make a program with `stet new host tool empty`, and run `stet add DIR local/arbiter` in its folder,
where DIR is this one. Save this as src/main.stet:

```stet
import local/arbiter { Arbiter, Options }

fn main() {
  var memory = Arbiter.new(Options { pages: 1000, groups: 8, processes: 16, shares: 100 })
  tenant = memory.add_group(memory.root(), limit: 3)
  leaker = memory.add_process(tenant)
  monitor = memory.add_process(tenant, is_exempt: true)

  for process in [leaker, leaker, leaker, monitor] {
    _ = memory.take_page(process, :essential, event => match event {
      :killed(kill) => Console.print("stop process {kill.victim.index}")
      :reclaimed(holder, page) | :stripped(holder, page) => {
        Console.print("unmap page {page.index} from process {holder.index}")
      }
    })
  }

  memory.exit(leaker)
  Console.print("the tenant uses {memory.usage(tenant)} page")
}
```

The leaker fills the group, so it's killed when the monitor asks for a page. `stet run` prints:

```text
stop process 0
unmap page 0 from process 0
unmap page 1 from process 0
unmap page 2 from process 0
the tenant uses 1 page
```

Your program's first `stet prove` or `stet release` proves some of the package's claims again, which
may take a minute or two. For a longer example, run `stet run demo/main.stet` in this folder.

| Call | What it does |
|-|-|
| `add_group(parent, limit, minimum, is_job)` | Adds a group. Its limit and its minimum are optional, and cover the groups below it. |
| `remove_group(group)` | Removes a group that has no groups, processes or pages. |
| `set_limit(group, limit)`, `set_minimum(group, minimum)` | Change either value, from the next request on. A limit may be none. |
| `add_process(group, is_exempt)` | Adds a process. An exempt one is never killed. |
| `take_page(process, kind, notify)` | Charges a new `:essential` or `:disposable` page, and tells `notify` what it did to make room. |
| `share_page(process, page)` | Lets another process hold a page, at no new charge. |
| `release_page(process, page)` | Ends a hold. The last one frees the page. |
| `exit(process)` | Releases all that a process holds. Call it for a victim too, once it has stopped. |
| `usage(group)`, `limit(group)`, `minimum(group)`, `charged_to(page)`, `holds(process, page)`, `is_dying(process)` | Say how things stand. |
| `score(process, group)`, `job_score(job, group)` | Say how many pages a death would free in that group, or none if it couldn't be that group's victim. |

A call that's refused fails with a `Refusal`, as it does for a handle to something that's gone.
Expect `:out_of_memory(group)` and `:killed` from `take_page`, since a process can be the victim of
its own request. Each handle's `index` is a small number that suits your own tables.

## When a group is full
A *shortage* is a request that meets a limit, and the *full group* is the lowest one whose limit is
in the way. The arbiter makes room there by the first of these steps that frees anything. If none
does, the request is refused, and nobody dies.

1. It strips the pages that only earlier victims still hold.
2. It reclaims disposable pages, oldest first, in proportion to what each group can spare above its
   minimum. A minimum doesn't protect against the group's own limit, or one below it. By default,
   reclaim frees up to 1/128 of the full group's limit at a time.
3. It kills the candidate with the highest score, or in a tie the one with the newest member.
4. If every score is 0, as after a fork, it kills the fewest candidates whose deaths free a page.

A group's *members* are its living processes that aren't exempt, including those in groups below it.
A *job* is a group whose members are judged as one and die as one, newest first, which suits a build
whose workers each look small. Each member of the full group belongs to the highest job from its own
group up to the full one, or else stands alone, and those jobs and lone processes are the
*candidates*. So a limit inside a job can still kill just part of it. A candidate's *score* is how
many pages charged within the full group it holds that no other living process does.

One request may kill several processes. `notify` is told of each kill, and then of the pages that it
strips, before the next. A victim loses its private pages at once, even if it never exits.
[NOTES.md](NOTES.md) has the finer rules.

## Limits
- **`Arbiter.new` sets aside address space for the worst case,** and nothing allocates after that.
  It needs about 190 bytes for each page in `Options`, 260 for each share, and 4 for each process at
  each level of `depth`. Each count can be at most 2^30.
- **`Arbiter.new` may stop the program if there isn't that much.** With 24 GB, that happens for 2^29
  pages, or for 100,000 groups and processes with the largest `depth`.
- **Keep `pages + shares + min(pages, shares) + 2 * processes` at or below 2^32 - 3.** `Arbiter.new`
  accepts larger `Options`, but the records of who holds what could then run out and stop the
  program. That takes over 500 million processes in `Options`, and over 190 GB in use.
- **Nothing locks the tables in memory,** so a host that swaps has to do that itself.
- **Use a handle only with the arbiter that made it,** since another needn't refuse it.
- **Generous minimums turn reclaim into kills.** Each is honored in full, even if children's add up
  to more than their parent's, so a process may die while it holds disposable pages.
- **A limit can't be set below the group's usage,** even if the pages are disposable or only victims
  hold them. That's refused as `:limit_below_usage`, so shrink a busy group in steps as it releases
  pages. A limit that equals the usage makes the next request a shortage, which may kill.
- **The root can't be changed, and is never a job.** Its limit is `Options.pages`, and its minimum
  is 0. Setting either is refused as `:root_is_fixed`.

## Costs
The programs in bench/ measured these on one core of a shared server, with up to 16 million pages.
The system only backs the parts of the tables that have been used. That's 22 bytes a page for a busy
host, and about 110 for a process that keeps one page of every 64 that it takes.

| Call | Average time |
|-|-|
| Take a page, four groups deep | 29 ns |
| Share a page at random | 200 ns |
| Release a shared page at random | 475 ns |
| Exit, for each page held | 55 ns |
| Take a page, reclaiming to make room | 57 to 120 ns, or 10 µs if each reclaim frees just one |
| Kill one of 10,000 processes with 1,700 pages each, or refuse a page | 0.25 ms |
| Kill a crowd of a million that shares one page, in a job or not | 0.7 s |
| Kill 1,000 workers that share 10,000 pages | 2 to 3.5 s, or 7 s for 1,000 jobs of two |
| Kill two workers that share 16 million pages | 3.5 s, or 1.2 s to refuse if an exempt process shares them too |
| Kill one of 1,000 jobs that fill 16 million pages | 40 ms, or 1 to 5 s if each job's 2 to 8 workers share all its pages |

With no shortage, no single call to take, share or release a page takes longer as more pages are
held. The slowest that was measured took about 2 ms. These can still be slow:

- **A shortage** may visit every group and process within the full group.
- **Shared pages make every kill or refusal slower,** since nothing about them is kept between
  requests. Each visits every hold that the members of the full group's jobs have on a shared page,
  at 30 to 40 ns each, and `job_score` does that for one job. If every score is 0, a refusal also
  visits every member's holds and those pages' holders, and a kill does so up to three times.
- **A request near a limit, or lowering a limit,** may have to take back the batched charges of
  every group that has changed. That took 12 ms for a million groups.
- **`exit`** visits all that the process holds, and **`usage`** visits every group below its own.
- **Any call** may visit each group on the way to the root, or wait for the system to find memory
  when it's the first to write to part of a table.

## What's proved
The proofs are about the arbiter's own records, after calls that return. They take the stored counts
of scores, disposable pages and pages that only victims hold as given.

- **Every page in use is charged to exactly one group,** which still exists, and a new page goes to
  its taker's. `usage` is the exact total, whatever has been batched.
- **A shortage is real.** Nothing is stripped, reclaimed, killed or refused for want of memory,
  unless pages in use fill a group that the asker is in. Otherwise a living process gets its page.
- **Each victim is a member of the full group,** so it's never exempt. As each candidate is killed,
  no other has a higher score, and only its members die. Only `take_page` kills.
- **A shortage at or above a job kills all its members or none.**
- **Killing is the last resort.** As each candidate is killed, the group is still full, and has
  nothing to strip or reclaim. One request kills at most one candidate, unless every score is 0.
- **A request is only refused for want of memory** if there's nothing to strip or reclaim, and every
  score is 0. It has then killed nobody.
- **Reclaim takes no group under its minimum,** except the full group and those above it. It frees
  the full group's limit divided by `reclaim_divisor`, rounded up, or else all that can be spared.
  When pages are divided by weight, each part is less than a page from its exact proportion.
- **A group's limit and minimum are the last ones accepted for it.** A change alters no other
  setting, page, process or usage. For a group that exists, it's refused just if that's the root or
  the limit is below the usage, and then it alters nothing.
- **The lists of each process's pages, and of each group's disposable ones, don't run out of room,**
  within the limit on `Options` above.
- **No call that changes an arbiter allocates from the heap,** if your `notify` doesn't.

Some of those proofs rest on rules that are **checked on every call**, which panics if a bug has
broken one:

- Only a page in use is shared or freed, and it's recorded under the group that's charged for it.
- No group's charge passes its limit, and no list has more entries than it was sized for.
- No page is stripped while a holder is recorded as living, or listed twice as left to victims.
- Once sharers begin to die, there's always another to kill, and the last one's death makes room.
- Once room has been made, the request's page fits.

## What's only tested
- No call panics or loops forever, and a handle to something that's gone is refused.
- The stored counts are right, and so are the weights that reclaim divides by.
- `notify` is told the right things in the right order, and each refusal gives the right reason.
- A page keeps its group, and is freed just when its last holder lets go. Reclaim takes the oldest
  disposable pages, and a victim loses just its private ones.
- A request only kills while it's making room, and ties are broken as described.
- The right sharers die, fewer wouldn't have done, and a request isn't refused if killing sharers
  would have helped.
- An emergency doesn't make the system find memory, apart from a few kilobytes of scratch space.
  That's measured on Linux, without the system's own page tables. Times are only measured too.

Rules 1 to 9 in NOTES.md are compared with a slow model after every call of random workloads. A
separate plain arbiter checks each page's index, reclaim's rounding and the order of events.

## Working on it
To check a change, run `stet prove --thorough` and then `stet test --thorough --scripts`.

| Where | What's there |
|-|-|
| arbiter.stet | The public calls. Start here, and then read pressure.stet, which leads to the rest of the emergency path. |
| core/ | The data structures, each with its own tests beside it. |
| proved.stet, proofs/ | Claims and terms that only the prover uses, and the proofs that it has saved. |
| tests/ | Tests of the public calls, which `stet test` runs in a sandbox, with the model and the plain arbiter. |
| test/ | Scripts that need a real build, for time, memory, large sizes and releasing the example above. `--scripts` runs them. |
| slow/ | Scripts that take minutes. Run a .py file directly, and a .stet file after `stet build`. |
| bench/ | Benchmarks, which you run after `stet build`. test/busy.stet checks the answers to one of their workloads. |
| support/ | Code that the scripts and the benchmarks use. |

package.counts tells the compiler which paths are busy, and only affects speed. After changing those
paths, take it again with `stet build bench/busy.stet --profile --for-package -- tmp/busy`.
