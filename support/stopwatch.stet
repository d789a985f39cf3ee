// Times each call that takes, shares or releases a page, on a machine that's never short.
import arbiter { Arbiter, Kind, Options, Page, Process }

pub type Stopwatch {
  pub memory: Arbiter,
  limit: Duration,
  calls: Int = 0,
  slowest: Duration = 0s,
  // The numbers of the calls that took the limit or longer.
  stalls: Set<Int> = Set(),
}

pub fn Stopwatch.take_page(edit self, process: Process, kind: Kind) -> Page {
  var is_short = false
  start = Clock.monotonic()
  page = @memory.take_page(process, kind, _ => { is_short = true })
  @note(start)
  if is_short { panic("there's no shortage") }
  page
}

pub fn Stopwatch.share_page(edit self, process: Process, page: Page) {
  start = Clock.monotonic()
  @memory.share_page(process, page)
  @note(start)
}

pub fn Stopwatch.release_page(edit self, process: Process, page: Page) {
  start = Clock.monotonic()
  @memory.release_page(process, page)
  @note(start)
}

fn Stopwatch.note(edit self, start: MonotonicTime) {
  elapsed = Clock.monotonic() - start
  @slowest = max(@slowest, elapsed)
  if elapsed >= @limit { @stalls.add(@calls) }
  @calls += 1
}

// Runs a workload, which has to make the same calls each time. The machine may hold up any call, so
// only one that's slow in three runs counts.
pub fn has_a_stall<E>(
  what: Str,
  options: Options,
  limit: Duration,
  run: fn(edit Stopwatch) fails E,
) -> Bool {
  var stalls = Set<Int>()
  for attempt in 0..3 {
    var watch = Stopwatch { memory: Arbiter.new(options), limit }
    run(edit watch)
    Console.print("{what}: the slowest of {watch.calls} calls took {watch.slowest}")
    stalls = if attempt == 0 { watch.stalls } else { stalls.intersection(watch.stalls) }
    if stalls.is_empty() { return false }
  }

  true
}
