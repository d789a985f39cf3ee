// Gives out the numbers of a table's slots. The one that came back last goes out first, and a new
// one only if none has come back. So a table is only ever touched as far as its busiest moment.

import ./stack { Stack }

pub type Pool { returned: Stack, pub readonly issued: Size = 0, room: Size }

pub fn Pool.new(room: Size) -> Pool { Pool { returned: Stack.empty(room), room } }

pub inline fn Pool.get(edit self) -> u32? {
  if @returned.pop() is some(number) { return number }
  if @issued == @room { return none }
  @issued += 1
  u32(@issued - 1)
}

pub inline fn Pool.put(edit self, number: u32) { @returned.push(number) }

pub fn Pool.is_empty(self) -> Bool { @returned.size == 0 and @issued == @room }
