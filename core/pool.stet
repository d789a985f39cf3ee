// Gives out the numbers of a table's slots. The one that came back last goes out first, and a new
// one only if none has come back. So a table is only ever touched as far as its busiest moment.

import ./stack { Stack }

pub type Pool { returned: Stack, issued: u32 = 0, room: Size }

pub fn Pool.new(room: Size) -> Pool { Pool { returned: Stack.empty(room), room } }

pub inline fn Pool.get(edit self) -> u32? {
  if @returned.pop() is some(number) { return number }
  if @issued == @room { return none }
  @returned.prepare(@issued)
  @issued += 1
  @issued - 1
}

pub inline fn Pool.put(edit self, number: u32) { @returned.push(number) }

// The number that would go out next, for prefetching. It's past the table's end if none would.
pub fn Pool.upcoming(self) -> u32 { @returned.peek() else @issued }
