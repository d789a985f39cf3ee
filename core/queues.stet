// Each group's disposable pages, oldest first, as runs of the ledger's entries.
//
// A queue isn't told when a page leaves it. An entry counts for as long as it's in the ledger and
// flagged as queued, and runs that have none left are swept out when they pile up.
//
// One queue is swept at a time, a little whenever any queue starts a run. The runs that are kept go
// to an extra queue, `swept`, which is the front of that one until the sweep ends.

import ./ledger { Ledger, Place, Run, Span, block_size, position }
import ./pool { Pool }

const chunk_size = 8

// The most runs that are swept for each one that's started. An empty queue counts as one.
const sweep_step = 64

type Queue {
  // The newest run, which may still grow. It's empty if the queue is.
  newest: Run = Run {},
  // The others are in a chain of chunks, from the first of these slots to the last.
  first: Size = 0,
  last: Size = 0,
  size: Size = 0,
  sweep_at: Size = 0,
}

spec fn Queue.chunks(self) -> Int {
  if @size == 0 { 0 } else { (@first % chunk_size + @size + chunk_size - 1) / chunk_size }
}

// Whose queue is being swept, and how many pages have been found there so far.
type Sweep { group: u32, pages: Size = 0 }

pub type Queues {
  // Each group's has the group's number, and `swept` comes last.
  queues: List<Queue>,
  runs: List<Run>,
  next_chunks: List<u32>,
  vacant_chunks: Pool,
  // How many runs are in chunks, and how many may be.
  size: Size = 0,
  room: Size,
  sweep: Sweep? = none,
  // When room is short, the groups are swept in turn, and this was the last.
  turn: u32 = 0,
}
  // Only a queue's first and last chunks have gaps, so two extra for each are enough.
  claim @vacant_chunks.room * chunk_size >= @room + 2 * chunk_size * @queues.size
  claim @vacant_chunks.out() == @queues.sum(queue => queue.chunks())
  claim @size == @queues.sum(queue => queue.size)
  claim every queue in @queues {
    queue.size == 0 or (queue.last + 1) % chunk_size == (queue.first + queue.size) % chunk_size
  }

pub fn Queues.new(pages: Size, groups: Size) -> Queues {
  // Sweeping leaves at most a run for each page, so it frees nearly half of this.
  room = 2 * pages + groups + sweep_step
  chunks = room.ceil_div(chunk_size) + 2 * (groups + 1)
  Queues {
    queues: List.filled(groups + 1, Queue {}),
    runs: List.filled(chunks * chunk_size, Run {}),
    next_chunks: List.filled(chunks, u32(0)),
    vacant_chunks: Pool.new(chunks),
    room,
  }
}

// Queues an entry if it's disposable. It has to be the newest in its block. Kinds come in no
// predictable order, so the usual path doesn't branch on that, and a run may cover both.
pub inline fn Queues.add(
  edit self,
  group: u32,
  place: Place,
  is_disposable: Bool,
  edit entries: Ledger,
) {
  proved require entries.is_sound()
  claim entries.is_sound() and entries.has_pages_of(old entries)

  serial = entries.serial(place)
  entries.mark_queued_if(place, is_disposable)
  edit newest = @queues[group].newest
  if (newest.first_serial ^ serial) < block_size {
    newest.size = u32(serial - newest.first_serial + 1)
  } else if is_disposable {
    @start_run(group, Run { first_serial: serial, block: place.block, size: 1 }, entries)
  }
}

// Takes a group's oldest pages off its queue: at least one, and no more than are wanted.
pub fn Queues.pop(edit self, group: u32, wanted: Int, entries: Ledger) -> Span {
  require wanted > 0

  loop {
    front = @front(group)
    edit queue = @queues[front]
    edit run = if queue.size > 0 { @runs[queue.first] } else { queue.newest }
    if run.size == 0 { panic("a quota is at most the group's pages") }
    span = entries.queued(entries.remaining(run))
    if span.size() > wanted {
      var rest = copy span
      for _ in 0..wanted { _ = rest.next() }
      passed = rest.mask.trailing_zeros() - position(run.first_serial)
      run.first_serial += passed
      run.size -= u32(passed)
      return Span { ..span, mask: span.mask ^ rest.mask }
    }

    if @queues[front].size == 0 {
      @queues[front].newest = Run {}
    } else {
      _ = @pop_run(front, entries)
    }

    if span.mask != 0 { return span }
  }
}

// Starts to load what the next few pops from each group will read.
pub fn Queues.prefetch(self, groups: [u32], entries: Ledger) {
  for group in groups { @queues.prefetch(group) }
  for group in groups {
    first = @queues[@front(group)].first
    @runs.prefetch(first)
    @runs.prefetch(first | (chunk_size - 1))
    @next_chunks.prefetch(first / chunk_size)
  }

  for group in groups { @prefetch_blocks(@front(group), entries) }
}

// The number of the queue that has a group's oldest runs.
inline fn Queues.front(self, group: u32) -> u32 {
  if @sweep?.group == group and @queues[@swept()].size > 0 { @swept() } else { group }
}

fn Queues.group_count(self) -> u32 { u32(@queues.size - 1) }

// The number of the queue that has the runs which the current sweep has kept.
fn Queues.swept(self) -> u32 { @group_count() }

fn Queues.prefetch_blocks(self, queue_number: u32, entries: Ledger) {
  queue = @queues[queue_number]
  end = min(queue.first + queue.size, (queue.first + 1).round_up(chunk_size))
  for run in @runs[queue.first..end] { entries.prefetch_block(run.block) }
  if queue.first + queue.size > end {
    next = Int(@next_chunks[queue.first / chunk_size]) * chunk_size
    @runs.prefetch(next)
    @runs.prefetch(next + chunk_size - 1)
  }
}

fn Queues.start_run(edit self, group: u32, run: Run, entries: Ledger) {
  finished = replace(edit @queues[group].newest, run)
  if finished.size == 0 { return }

  if @sweep is none { @sweep = @start_sweep(group) }
  if @sweep is not none { @sweep_some(group, entries) }
  @push_run(group, finished)
}

fn Queues.sweep_some(edit self, group: u32, entries: Ledger) {
  for _ in 0..sweep_step {
    sweep = @sweep else return
    @sweep = @sweep_one(sweep, entries) else @start_sweep(group)
  }
}

// Chooses a queue to sweep as a group starts a run, if any needs it.
inline fn Queues.start_sweep(edit self, group: u32) -> Sweep? {
  // Idle groups may have left runs behind. Ending a sweep and going round them all takes no more
  // than three times `room` steps, so it's done before the last eighth is used up.
  if @size > @room - @room / 8 {
    @turn = (@turn + 1) % @group_count()
    return Sweep { group: @turn }
  }

  if @queues[group].size > @queues[group].sweep_at { Sweep { group } } else { none }
}

// Sweeps the next run, or else ends the sweep and returns none.
inline fn Queues.sweep_one(edit self, sweep: Sweep, entries: Ledger) -> Sweep? {
  if @queues[sweep.group].size > 0 {
    run = @pop_run(sweep.group, entries)
    left = entries.queued(entries.remaining(run)).size()
    if left > 0 { @push_run(@swept(), run) }
    return Sweep { ..sweep, pages: sweep.pages + left }
  }

  kept = replace(edit @queues[@swept()], Queue {})

  // The queue has to double first, so sweeping costs each run a constant amount.
  sweep_at = max(2 * kept.size, sweep.pages) + chunk_size
  @queues[sweep.group] = Queue { ..kept, newest: @queues[sweep.group].newest, sweep_at }
  none
}

fn Queues.push_run(edit self, queue_number: u32, run: Run) {
  if @size >= @room { panic("sweeping keeps ahead of the runs that are started") }
  edit queue = @queues[queue_number]
  if queue.size == 0 or (queue.last + 1) % chunk_size == 0 {
    chunk = @vacant_chunks.get() else run_out_of_chunks()
    start = Int(chunk) * chunk_size
    if queue.size == 0 {
      queue.first = start
    } else {
      @next_chunks[queue.last / chunk_size] = chunk
    }

    queue.last = start
  } else {
    queue.last += 1
  }

  @runs[queue.last] = run
  queue.size += 1
  @size += 1
}

inline fn Queues.pop_run(edit self, queue_number: u32, entries: Ledger) -> Run {
  edit queue = @queues[queue_number]
  run = @runs[queue.first]
  chunk = queue.first / chunk_size
  queue.first += 1
  queue.size -= 1
  @size -= 1
  if queue.size == 0 or queue.first % chunk_size == 0 {
    @vacant_chunks.put(u32(chunk))
    queue.first = Int(@next_chunks[chunk]) * chunk_size
    @prefetch_blocks(queue_number, entries)
  }

  run
}

fn run_out_of_chunks() -> never {
  // Nothing can reach this.
  proved require false

  panic("there are no more chunks")
}
