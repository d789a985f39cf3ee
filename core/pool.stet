// Gives out the numbers of a table's slots. The one that came back last goes out first, and a new
// one only if none has come back. So a table is only ever touched as far as its busiest moment.

import ./stack { Stack }

pub type Pool { returned: Stack<u32>, issued: u32 = 0, pub readonly room: Size }

pub fn Pool.new(room: Size) -> Pool {
  claim result.is_sound() and result.room == room and result.out() == 0
  claim every number: u32 { not result.is_out(number) }

  Pool { returned: Stack.empty(room, blank: u32(0)), room }
}

pub inline fn Pool.get(edit self) -> u32? {
  claim if result is none { (old self).out() == @room }
  claim @out() == (old self).out() + Int(result is not none) and @room == old @room
  claim if (old self).is_sound() {
    @is_sound() and every number: u32 {
      if result == number {
        @is_out(number) and not (old self).is_out(number)
      } else {
        @is_out(number) == (old self).is_out(number)
      }
    }
  }

  if @returned.pop() is some(number) { return number }
  if @issued == @room { return none }
  @returned.prepare(@issued, blank: 0)
  @issued += 1
  @issued - 1
}

pub inline fn Pool.put(edit self, number: u32) {
  claim @out() == (old self).out() - 1 and @room == old @room
  claim if (old self).is_sound() and (old self).is_out(number) {
    @is_sound() and every other: u32 {
      @is_out(other) == (other != number and (old self).is_out(other))
    }
  }

  @returned.push(number)
}

// The number that would go out next, for prefetching. It's past the table's end if none would.
pub fn Pool.upcoming(self) -> u32 { @returned.peek() else @issued }

// How many numbers have gone out and not come back.
pub fn Pool.out(self) -> Int { @issued - @returned.size }

pub spec fn Pool.is_out(self, number: u32) -> Bool {
  number < @issued and not @returned.list().has(number)
}

// Whether only numbers that were out have been put back.
pub spec fn Pool.is_sound(self) -> Bool {
  opaque

  @returned.list().all_distinct(number => number) and every number: u32 {
    if @returned.list().has(number) { number < @issued }
  }
}
