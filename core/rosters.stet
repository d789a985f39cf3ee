// Lists of shares, in which a process's share is found by a hash, however long the list is.

import ./chains { Chains }
import ./pool { Pool }

// 2^64 divided by the golden ratio, which spreads out keys that are close together.
const hash_multiplier: u64 = 0x9e37_79b9_7f4a_7c15

// One share's place on a roster.
type Line { roster: u32 = 0, process: u32 = 0, share: u32 = 0 }

pub type Rosters {
  lines: List<Line>,
  vacant_lines: Pool,
  by_roster: Chains,
  by_bucket: Chains,
  // There's one for each line that there has been at once. So a few aren't spread over a large
  // table, and no call has to move many.
  buckets: Size,
}

pub fn Rosters.new(rosters: Size, lines: Size) -> Rosters {
  Rosters {
    lines: List.filled(lines, Line {}),
    vacant_lines: Pool.new(lines),
    by_roster: Chains.new(lines, rosters),
    by_bucket: Chains.new(lines, lines),
    buckets: 1,
  }
}

// Adds a process that isn't on the roster yet, and returns the number of its line.
pub fn Rosters.add(edit self, roster: u32, process: u32, share: u32) -> u32 {
  line = @vacant_lines.get() else panic("there's room for every share")
  if line == @buckets { @grow() }
  @lines[line] = Line { roster, process, share }
  @by_roster.push(roster, line)
  @by_bucket.push(@bucket(roster, process), line)
  line
}

pub fn Rosters.remove(edit self, line: u32) {
  @by_roster.remove(line)
  @by_bucket.remove(line)
  @vacant_lines.put(line)
}

// The oldest share on a roster.
pub fn Rosters.first(self, roster: u32) -> u32? { @lines[try @by_roster.first(roster)].share }

// The next oldest share on a line's roster.
pub fn Rosters.next(self, line: u32) -> u32? { @lines[try @by_roster.next(line)].share }

pub fn Rosters.find(self, roster: u32, process: u32) -> u32? {
  if @by_roster.first(roster) is none { return none }

  var next = @by_bucket.first(@bucket(roster, process))
  while next is some(at) {
    line = @lines[at]
    if line.roster == roster and line.process == process { return line.share }
    next = @by_bucket.next(at)
  }

  none
}

// Adds a bucket. Only the lines of one other can move there, which is the bucket that has the
// same number but for the highest bit.
fn Rosters.grow(edit self) {
  added = u32(@buckets)
  var next = @by_bucket.first(added & (@mask() >> 1))
  @buckets += 1
  while next is some(at) {
    next = @by_bucket.next(at)
    if @bucket(@lines[at].roster, @lines[at].process) == added {
      @by_bucket.remove(at)
      @by_bucket.push(added, at)
    }
  }
}

// The hash's highest bits are its best, so they're taken from the top down. If they name a bucket
// that hasn't been added yet, the last is left off.
fn Rosters.bucket(self, roster: u32, process: u32) -> u32 {
  hash = ((u64(process) << 32) | u64(roster)) *% hash_multiplier
  bucket = u32(hash >> 32).reverse_bits() & @mask()
  if bucket < @buckets { bucket } else { bucket & (@mask() >> 1) }
}

// The bits that it takes to number the next bucket.
fn Rosters.mask(self) -> u32 { u32((1 << @buckets.bit_width()) - 1) }
