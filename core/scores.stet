// Counts each process's private pages, so that a victim can be chosen without visiting any page.
//
// A private page only helps a group that it's charged within, and one that came by sharing may be
// charged anywhere. So each is counted at a level: the depth of the lowest group that contains both
// the process and the charge. It then helps those of the process's groups that are at that depth or
// nearer the root.

pub type Scores { counts: List<u32>, levels: Size }

pub fn Scores.new(processes: Size, levels: Size) -> Scores {
  Scores { counts: List.filled(processes * levels, u32(0)), levels }
}

pub fn Scores.add(edit self, process: u32, level: Size) { @counts[process * @levels + level] += 1 }

pub fn Scores.remove(edit self, process: u32, level: Size) {
  @counts[process * @levels + level] -= 1
}

// The process's private pages that are charged within its group or ancestor at that depth.
pub fn Scores.within(self, process: u32, depth: Size) -> Int {
  row = process * @levels
  @counts[row + depth..row + @levels].sum(count => Int(count))
}
