// Counts each process's private pages, so that a victim can be chosen without visiting any page.
//
// A private page only helps a group that it's charged within, and one that came by sharing may be
// charged anywhere. So each is counted at a height: how far above the process's own group is the
// lowest one that contains the charge. It then helps the groups from that one up to the root.

// There's a row for each height. Nearly all pages are in the first, which stays in the cache.
pub type Scores { counts: List<u32>, pub readonly processes: Size }

pub fn Scores.new(processes: Size, levels: Size) -> Scores {
  Scores { counts: List.filled(processes * levels, u32(0)), processes }
}

pub inline fn Scores.add(edit self, process: u32, height: Size) {
  claim @differs_only_at(process, old self)

  @counts[height * @processes + process] += 1
}

pub inline fn Scores.remove(edit self, process: u32, height: Size, pages: Size = 1) {
  @counts[height * @processes + process] -= u32(pages)
}

// The process's private pages that are charged within its group or ancestor at that height.
pub fn Scores.within(self, process: u32, height: Size) -> Int {
  claim result == @total(process, height)

  var pages = 0
  for row in 0..height + 1 { pages += @counts[row * @processes + process] }

  pages
}

// Starts the counts of a process whose group is at that depth. Doing this as it's added, and not as
// it exits, means that an emergency is never the first to write to them.
pub fn Scores.clear(edit self, process: u32, depth: Size) {
  for row in 0..=depth { @counts[row * @processes + process] = 0 }
}

pub spec fn Scores.total(self, process: u32, height: Int) -> Int {
  decreases height + 1
  claim result >= 0

  if height < 0 { return 0 }
  @total(process, height - 1) + (@counts.get(height * @processes + process) else 0)
}

// Whether every other process has the scores that it had.
pub spec fn Scores.differs_only_at(self, process: u32, before: Scores) -> Bool {
  process >= @processes or every other: u32 {
    every height: Int {
      other == process
        or other >= @processes
        or @total(other, height) == before.total(other, height)
    }
  }
}
