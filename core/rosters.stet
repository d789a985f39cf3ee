// Lists of shares, in which a process's share is found by a hash, however long the list is.

import ./chains { Chains }
import ./pool { Pool }

// 2^64 divided by the golden ratio, which spreads out keys that are close together.
const hash_multiplier: u64 = 0x9e37_79b9_7f4a_7c15

type Member { roster: u32 = 0, process: u32 = 0, share: u32 = 0 }

pub type Rosters {
  members: List<Member>,
  vacant_members: Pool,
  by_roster: Chains,
  by_bucket: Chains,
  // There's one for each member that there has been at once. So a few aren't spread over a large
  // table, and no call has to move many.
  buckets: Size,
}

pub fn Rosters.new(rosters: Size, members: Size) -> Rosters {
  Rosters {
    members: List.filled(members, Member {}),
    vacant_members: Pool.new(members),
    by_roster: Chains.new(members, rosters),
    by_bucket: Chains.new(members, members),
    buckets: 1,
  }
}

// Adds a process that isn't on the roster yet, and returns the number to remove it by.
pub fn Rosters.add(edit self, roster: u32, process: u32, share: u32) -> u32 {
  member = @vacant_members.get() else panic("there's room for every share")
  if member == @buckets { @grow() }
  @members[member] = Member { roster, process, share }
  @by_roster.push(roster, member)
  @by_bucket.push(@bucket(roster, process), member)
  member
}

pub fn Rosters.remove(edit self, member: u32) {
  @by_roster.remove(member)
  @by_bucket.remove(member)
  @vacant_members.put(member)
}

// The oldest share on a roster.
pub fn Rosters.first(self, roster: u32) -> u32? { @members[try @by_roster.first(roster)].share }

// The next oldest share on a member's roster.
pub fn Rosters.next(self, member: u32) -> u32? { @members[try @by_roster.next(member)].share }

pub fn Rosters.find(self, roster: u32, process: u32) -> u32? {
  if @by_roster.first(roster) is none { return none }

  var next = @by_bucket.first(@bucket(roster, process))
  while next is some(at) {
    member = @members[at]
    if member.roster == roster and member.process == process { return member.share }
    next = @by_bucket.next(at)
  }

  none
}

// Adds a bucket. Only the members of one other can move there, which is the bucket that has the
// same number but for the highest bit.
fn Rosters.grow(edit self) {
  added = u32(@buckets)
  var next = @by_bucket.first(added & (@mask() >> 1))
  @buckets += 1
  while next is some(at) {
    next = @by_bucket.next(at)
    if @bucket(@members[at].roster, @members[at].process) == added {
      @by_bucket.remove(at)
      @by_bucket.push(added, at)
    }
  }
}

// The hash's highest bits are its best, so they're taken from the top down. If they name a bucket
// that hasn't been added yet, the last is left off.
fn Rosters.bucket(self, roster: u32, process: u32) -> u32 {
  hash = ((u64(process) << 32) | u64(roster)) *% hash_multiplier
  bucket = u32(hash >> 32).reverse_bits() & @mask()
  if bucket < @buckets { bucket } else { bucket & (@mask() >> 1) }
}

// The bits that it takes to number the next bucket.
fn Rosters.mask(self) -> u32 { u32((1 << @buckets.bit_width()) - 1) }
