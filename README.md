# arbiter
A memory accounting core for simulated processes, as a Stet package. You tell it when processes
take, share and release pages, and it charges each page to one group in a tree. When a group hits
its limit, the arbiter makes room by the first of these that frees anything:

1. It takes the pages in that group that only earlier victims still hold.
2. It reclaims disposable pages, in proportion to what each group has to spare above its minimum.
3. It kills the process in that group whose death frees the most there, and strips its private
   pages at once, even if it never exits. A [job](#jobs) is judged as one process, and dies as one.
4. It kills processes that share pages, one after another, until a death frees a page there.

If none does, the request is refused, and nobody dies. The arbiter allocates all its tables when
it's made, and never again.

The last step is for a group in which no single death would help, as after a fork. A page is
*winnable* if it's charged within the full group, and every living process that holds it is within
that group and isn't exempt. Of those pages, the arbiter looks at the ones with the fewest living
holders, and kills the process that holds the most of them, or the newest in a tie. It then chooses
again in the same way. So everyone who dies held one same page, and fewer deaths would have freed
none. A bystander with one private page still dies before a forked pair.

## Using it
Add it with `stet add DIR local/arbiter`, where DIR is this folder.

```stet
import local/arbiter { Arbiter, Options }

fn main() {
  var memory = Arbiter.new(Options { pages: 1000, groups: 8, processes: 16, shares: 100 })
  jobs = memory.add_group(memory.root(), limit: 3)
  leaker = memory.add_process(jobs)
  monitor = memory.add_process(jobs, is_exempt: true)

  for process in [leaker, leaker, leaker, monitor] {
    _ = memory.take_page(process, :essential, event => match event {
      :killed(kill) => Console.print("stop process {kill.victim.index}")
      :reclaimed(holder, page) | :stripped(holder, page) => {
        Console.print("unmap page {page.index} from process {holder.index}")
      }
    })
  }

  memory.exit(leaker)
  Console.print("jobs use {memory.usage(jobs)} page")
}
```

This stops process 0, unmaps its three pages, and prints `jobs use 1 page`. demo/main.stet is a
longer example: `stet build demo/main.stet -o tmp/demo && tmp/demo`. Your program's first
`stet prove` or `stet release` proves some of the package's claims again, which may take a minute or
two. test/hosts.py releases this example, and slow/hosts.py a program for each call.

| Call | What it does |
|-|-|
| `add_group(parent, limit, minimum, is_job)` | Adds a group, which by default isn't a job. The limit and the minimum are optional, and cover the groups below it. |
| `remove_group(group)` | Removes a group that's empty. |
| `set_limit(group, limit)`, `set_minimum(group, minimum)` | [Resize a group](#resizing-a-group) while it runs. |
| `limit(group)`, `minimum(group)` | Say what each is now. The limit is none if the group has none of its own. |
| `add_process(group, is_exempt)` | Adds a process. An exempt one is never killed. |
| `take_page(process, kind, notify)` | Charges a new `:essential` or `:disposable` page, and tells `notify` what it did to make room. |
| `share_page(process, page)` | Lets another process hold a page, at no new charge. |
| `release_page(process, page)` | Ends a hold. The last one frees the page. |
| `exit(process)` | Releases all that a process holds. Call it for a victim too, once it has stopped. |
| `usage(group)`, `charged_to(page)`, `holds(process, page)`, `is_dying(process)` | Say how things stand. Usage is exact, whatever has been batched. |
| `score(process, group)` | Says how many pages that process's death would free in that group. |
| `job_score(job, group)` | Says the same of a whole job, or none unless it would be a candidate for that group's shortage, with at least one member. |

A call that's refused fails with a `Refusal`. Expect `:out_of_memory(group)` and `:killed` from
`take_page`, since a process can be the victim of its own request. A handle to something that's gone
is refused, and each handle's `index` is a small number that suits your own tables. Use a handle
only with the arbiter that made it. NOTES.md has the finer rules.

- **One request may kill several processes.** `notify` is told of each kill, and then of the pages
  that it strips, before the next. Each reports what that one death frees, which may be 0. If the
  asker is one of the victims, the others still die.
- **Generous minimums turn reclaim into kills.** Each is honored in full, even if children's
  minimums add up to more than their parent's. A process may then die while it holds disposable
  pages.
- **`Options` that the system has no address space for may stop the program,** in `Arbiter.new`.
  With 24 GB, that happens for 2^30 pages, or for 100,000 groups and processes with the largest
  `depth`.
- **Keep `pages + shares + min(pages, shares) + 2 * processes` at or below 2^32 - 3.** `Arbiter.new`
  accepts larger `Options`, but the records of who holds what could then run out and stop the
  program. That takes over 500 million processes in `Options`, and over 190 GB in use.

## Resizing a group
A group's limit and its minimum can each be changed while its processes run:

```stet
memory.set_limit(tenant, 5000)  // Or none, for no limit of its own.
memory.set_minimum(tenant, 200)
```

The values are those that `add_group` allows, so a limit may be above the parent's, and a minimum
above the group's limit or the parent's minimum. From the next request on, shortages and reclaim go
by the new value, including how much is reclaimed at a time. The other value stays as it was, and a
job stays a job.

- **A change takes no page and kills nobody.** So a limit below the group's `usage` is refused as
  `:limit_below_usage`, since no group may use more than its limit. That holds even if the pages are
  disposable, or only victims hold them. To shrink a busy group, lower its limit in steps, as its
  processes release pages or exit. A limit that equals its usage is accepted, and makes its next
  request a shortage, which may kill.
- **The root can't be changed,** and is refused as `:root_is_fixed`. Its limit is `Options.pages`,
  and its minimum is 0.
- **A removed group is refused** as `:unknown_group`. No refused change alters anything.

A `match` that lists every case of `Refusal` has to allow for the two that are new here.

## Jobs
Forty workers that leak in step each look small, so their neighbors would die first, and then one
worker's death would leave a broken build. Make their group a job, and only the build dies:

```stet
build = memory.add_group(memory.root(), is_job: true)
```

That's fixed when the group is added, and the root is never a job. Limits, minimums and reclaim
treat a job like any group. Its *members* are its living processes that aren't exempt, including
those in groups below it.

- **A shortage chooses among *candidates*.** Each process that may be killed belongs to the highest
  job from its own group up to the full one, counting both, or else is a candidate by itself. A job
  above the full group plays no part, so a limit inside a job can still kill just some of it.
- **A candidate's score** is how many pages charged within the full group its members hold, and no
  other living process does. So pages that a job's members only share with each other count, once
  each. The highest score dies, and a tie goes to the candidate with the newest member.
- **All the members die in that request,** newest first, even those that hold nothing, and even once
  there's room. Each `Kill` has the job in `kill.job`, which is none for a lone process. Exempt
  processes in the job live on, and keep their pages.
- **If no score is above 0,** sharers die in turn as above, with candidates in place of processes.
- **A job outlives its members.** A process may be added to one that was killed, even before its
  victims exit, and is a member from then on.

A pattern that lists `Kill`'s fields has to name `job` too, or end with `..`.

## Speed and memory
bench/busy.stet makes a container host of 16 million pages, 4,011 groups and 9,000 processes, fills
it, makes 100 million calls in bursts, and empties it. On one core of a shared server, where a cache
miss costs 150 ns, that takes about 19 s and 366 MB. A third of the time is the host's own code.

bench/main.stet times one kind of call at a time, on a machine of that size:

| | |
|-|-|
| Take a page, four groups deep | 29 ns, or 58 ns without batching |
| Take a page and release it | 43 ns |
| Share a page at random, missing the cache | 200 ns |
| Release a shared page at random | 475 ns |
| Exit, for each page held | 55 ns |
| Take a page, reclaiming to make room | 57 ns on average, or 120 ns with no bursts |
| The same, if each reclaim frees just one page | 10 µs |
| Kill a process of 1,700 pages, and take them over | 0.25 ms |
| Refuse a page, when the whole machine is full | 0.2 ms |

Those are averages. **With no shortage, no single call to take, share or release a page takes longer
as more pages are held,** since the tables are tidied and grown a little at a time. slow/stalls.stet
times every call on a machine of that size, and test/stalls.stet does so for random workloads:

| | The slowest call, with the machine's noise |
|-|-|
| Two processes take 15 million disposable pages, and replace 100 million at random | 2 ms |
| 20 workers come to share a million pages | 0.5 to 2.3 ms |

A call can still be slow in these cases:
- **A request that meets a shortage** takes as long as it needs to make room, as below.
- **A request near a limit** may have to settle every group that has changed, to take back their
  batched charges. That took 1 ms for 100,000 groups, and 12 ms for a million.
- **In a very deep tree,** a call may visit each group on the way to the root.
- **`exit`** visits all that the process holds, and **`usage`** every group below the one it's for.
- **The first write to part of a table** waits for the system to find memory.

Reclaim visits the groups that have changed, and the children of those that give. A shortage visits
every group within the full one if victims have left pages there, and their processes too if there's
nothing to reclaim. Over a run of calls, idle groups add nothing else to the cost of taking a page,
though one call may settle every group that has changed. test/idle.stet times that.

Killing sharers costs far more than other kills, and so does a refusal when many pages are shared.
Nothing is kept between requests, so each one visits every hold of every process that could be
killed in the full group, and the holders of those pages. A refusal does that once, and a kill up to
three times. The candidates then wait their turn in a heap, so the time for a crowd grows about in
step with its size, which test/crowds.stet checks. bench/kills.stet times one request:

| | Killing | Refusing, if an exempt process shares them too |
|-|-|-|
| 64 workers share 10,000 pages | 0.1 s | 25 ms |
| 1,000 workers share 10,000 pages | 2 s | 0.35 s |
| The same, but each page lacks one worker | 3.5 s | |
| 2 workers share 16 million pages | 3.5 s | 1.2 s |
| 5,000 pairs share 16 million pages, and one pair dies | 3 s | |
| 10,000 workers share one page | 5 ms | |
| 100,000 workers share one page | 50 ms | |
| A million workers share one page | 0.6 s | |

Jobs add nothing to the cost of taking, sharing or releasing a page, and a shortage whose group has
no job in it is no slower for them. But nothing about a job's pages is kept between requests. So
**each time that a shortage comes to killing or refusing, it visits every hold that the members of
its jobs have on a shared page,** at 30 to 40 ns each, and `job_score` does that for one job. If
sharers die, it does so once more. Pages that were never shared cost next to nothing.
bench/kills.stet times one request:

| | |
|-|-|
| 1,000 forked jobs fill 16 million pages, each of 2 workers that share all its pages, and one dies | 1 s |
| The same, with 8 workers in each | 5 s |
| 1,000 jobs of 8 workers fill 16 million pages that aren't shared, and one dies | 20 to 40 ms |
| A job of 50,000 processes shares one page, and dies | 30 ms |
| The same, with a million processes | 0.7 s |
| Two jobs of 25,000 share one page, and both die | 40 ms |
| 1,000 jobs of 2 workers all share 10,000 pages, and all die | 7 s |

test/large.stet fails if a job of 50,000 takes a second to die.

Resizing adds nothing to the cost of other calls, except that a later one may have to settle a group
whose minimum has changed. A change takes constant time, unless the new limit is below the group's
usage plus its batched charges. It then visits the groups below it, as `usage` does, and if it's
accepted, settles every group that has changed.

The tables are sized for the worst case, which is about 190 bytes of address space for each page
and 260 for each share in `Options`, and 4 for each process at each level of `depth`. The system
only backs the parts that have been used. The busy host uses 22 bytes a page, counting its shares. A
process that keeps just one of every 64 pages that it takes costs about 110 bytes a page.

A page's record sits beside those that its process took before and after it. core/pages.stet and
core/ledger.stet explain the layout. package.counts tells the compiler which paths are busy, and
only affects speed. After changing those paths, take it again:
`stet build bench/busy.stet --profile --for-package -- tmp/busy`.

## What's proved
The proofs are about the arbiter's own records, after calls that return. They share these gaps,
which are only tested:

- That no call panics or loops forever.
- That `notify` is told the right victims and pages, in the right order.
- That a handle to something that's gone is refused, and isn't taken for whatever replaced it.
- That the counts behind each choice are right: each process's and job's score, each group's
  disposable pages, and the pages that only victims hold.

The *full group* is the one whose limit is in a request's way.

- **Every page in use is charged to exactly one group.** After every call, each group is charged
  for just as many pages as are recorded under it, and `usage` is their exact total, whatever has
  been batched. A new page goes to its taker's group, and a page's group hasn't been removed. This
  rests on the first two checks below. That a page keeps its group, and is freed just when its last
  holder lets go, is only tested.
- **A shortage is real.** Nothing is stripped, reclaimed, killed or refused for want of memory,
  unless pages in use fill a group that the asking process is in. The lowest such group is the full
  one. If there's none, a living process gets its page.
- **Each victim comes from within the full group,** is never exempt and is never a victim already,
  however many die. As each candidate is killed, no other has a higher score, and only its members
  die. Only `take_page` kills. That it kills only while making room, how ties are broken, and that a
  victim loses just its private pages, are only tested.
- **A shortage at or above a job kills all its members or none,** even when sharers die in turn. A
  group is a job just if it was added as one, and the root isn't. The order of the deaths is only
  tested.
- **Killing is the last resort.** As each candidate is killed, the group is still full, and has
  nothing to reclaim and no page that only earlier victims hold.
- **One request kills at most one candidate, unless no candidate has a score above 0.** Sharers then
  die only until the group has room. Which of them die, that they held one same page, and that fewer
  deaths wouldn't have done, are only tested.
- **Refusing comes even later.** A request only fails with `:out_of_memory` if there's nothing to
  strip or reclaim, and no candidate or member of one has a score above 0. That killing sharers
  wouldn't have helped is only tested. A request that fails that way has killed nobody, which rests
  on the check below that there's always another sharer. One that fails as `:killed` may have killed
  others too.
- **Reclaim keeps minimums.** It takes no group under its minimum, except the full group and those
  above it, whatever has been batched. It frees the full group's limit divided by
  `reclaim_divisor`, rounded up, or else all that can be spared. That the pages it takes are the
  oldest disposable ones is only tested.
- **Reclaim rounds fairly.** When pages are divided by weight, the parts add up, none exceeds its
  weight, and each is less than a page from its exact proportion. That the weights are what each
  group can spare is only tested.
- **A group's limit and minimum are the last ones accepted for it,** and `limit` and `minimum` say
  what they are. A change sets just that one value, and leaves every page, process, job and group's
  usage as it was. A change to a group that exists is refused just if that's the root, or the limit
  is below its usage. A refused change alters nothing, and which `Refusal` it gives is only tested.
  The rules above all go by the current values.
- **The lists of each process's pages, and of each group's disposable ones, don't run out of room,**
  however scattered the pages are. This rests on the last check below. For a process's list, it
  isn't proved if `pages + shares + min(pages, shares) + 2 * processes` in `Options` is over
  2^32 - 3.
- **No call that changes an arbiter allocates from the heap,** including the whole emergency path.
  That's proved with a `notify` that doesn't allocate, and yours is up to you.

That last proof doesn't see the memory that the system finds when part of a table is first written.
So what an emergency may write is written beforehand, as each page, group or process is added, apart
from a few kilobytes of scratch space. **That's only measured.** On Linux, test/resident.py fails if
any of 11 large cases raises resident memory by over 64 KB, or if all the emergencies of a random
machine raise it by over 8 KB. Killing a process that holds all of 16,777,216 pages doesn't raise it
at all, and nor does killing 64 workers that share 10,000. Killing 262,144 processes, in a job or
not, raises it by 4 KB at most. The system's own page tables aren't measured. Nothing locks the
arbiter's tables in memory, so a host that swaps has to do that itself.

### Checked as it runs
Only a bug could fail one of these, and the call would then panic.
- Whatever is freed or shared as a page is a page in use, and nothing else removes a page's record.
- A page is recorded under the group that's charged for it, and is freed from that group.
- A group's charge never passes its limit.
- A page that has been shared is never stripped while a holder is recorded as living. Any other page
  is only stripped if the victim took it, and it's proved that nobody else holds such a page.
- A page that's left to victims is listed at most once.
- A page that sharers may die for has been shared.
- Once a winnable page has been found, there's always another sharer to kill, and the last one's
  death makes room.
- Once room has been made, the request's page fits.
- Indexes and sums that aren't proved are in range.
- The lists of each process's pages, and of each group's disposable ones, have no more entries than
  they were sized for.

### Only tested
Apart from what they say of allocating, NOTES.md's first 12 numbered rules are compared with a plain
model, after every call of random workloads, with and without jobs and resizing. That includes who
holds each page, that exactly a victim's private pages are stripped, and what `notify` is told. In
other workloads nearly every page is shared, and the model judges each request's victims. Each
page's index, reclaim's rounding and the order of events are compared with a plain arbiter
(tests/plain.tests), and with a recorded hash of a fifth of the busy host (test/busy.stet). How long
a call takes is only measured. tests/room.tests and test/large.stet try the tables' worst cases, and
slow/tenants.stet makes over 2^32 requests. The scripts in slow/ take minutes, so they're run by
hand.
