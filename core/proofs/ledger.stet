// What's always true of a ledger, and why its tables are large enough.

part of ledger

pub spec fn Ledger.is_sound(self) -> Bool { @is_sound_but_for(none) }

// The loose block is about to be filled or freed, so it may be empty without being open.
spec fn Ledger.is_sound_but_for(self, loose: u32?) -> Bool {
  @has_sound_blocks(loose)
    and @words.size == @buffers_end + 2 * @most_needed() + compaction_step
    and match @compaction {
      some(pass) => @keeps_pace(pass, credit: 0)
      none => 0 <= 2 * (@words_end - @buffers_end) <= 3 * @most_needed() + 256
    }
}

// A pass reads over eight words for each one that's added meanwhile. That bounds how far the list
// grows during the pass, and how long it will be afterward. The credit is for words that have just
// been added, for which the pass has yet to take its step.
spec fn Ledger.keeps_pace(self, pass: Compaction, credit: Int) -> Bool {
  progress = pass.from - @buffers_end + 8 * credit
  @buffers_end <= pass.to <= pass.from <= @words_end
    and 8 * (@words_end - @buffers_end) <= 4 * (3 * @most_needed() + 256) + progress
    and 8 * (pass.to - @buffers_end + @needed_after(pass.from)) <= 8 * @most_needed() + progress
}

spec fn Ledger.most_needed(self) -> Int { @room + header_size * @blocks.size }

// The words that the blocks beyond some point would take, once they're packed.
spec fn Ledger.needed_after(self, from: Int) -> Int {
  claim result >= 0

  @blocks.sum(block => if block.start > from { header_size + block.entry_count() } else { 0 })
}

proof fn moves_past(ledger: Ledger, from: Int, next: Int, number: u32) {
  require from <= next
  claim ledger.needed_after(next) <= ledger.needed_after(from)
  claim if ledger.blocks.get(number) is some(block) and from < block.start <= next {
    ledger.needed_after(next) + header_size + block.entry_count() <= ledger.needed_after(from)
  }
}

spec fn Ledger.has_sound_blocks(self, loose: u32?) -> Bool {
  @blocks.size == min(@room + @cursors.size, Int(u32.max_value()) - @cursors.size)
    and @nursery.size > 0
    and @buffers_end == (@nursery.size + @cursors.size) * block_size
    and @vacant_blocks.is_sound()
    and @vacant_blocks.room == @blocks.size
    and @vacant_blocks.out() == @blocks.count(block => block.serial != vacant)
    and @size == @blocks.sum(block => block.entry_count())
    and @size <= @room
    and @last_serial >= 0
    and @last_serial % block_size == 0
    and (every number: u32 { @is_accounted_for(number, loose) })
    and every process: u32 {
      process >= @cursors.size or @cursors[process].filled == 0 or @can_fill(process)
    }
}

// A block is either vacant, or has entries, or is some process's open one.
spec fn Ledger.is_accounted_for(self, number: u32, loose: u32?) -> Bool {
  if number >= @blocks.size { return true }
  block = @blocks[number]
  if block.serial == vacant {
    not @vacant_blocks.is_out(number) and block.used == 0 and block.start == 0
  } else {
    @vacant_blocks.is_out(number) and (block.used != 0 or loose == number or not @is_closed(number))
  }
}

spec fn Ledger.is_closed(self, number: u32) -> Bool {
  number < @blocks.size
    and @blocks[number].serial != vacant
    and not (@cursors.get(@blocks[number].process) is some(cursor)
      and cursor.block == number
      and cursor.filled > 0)
}

// Whether a process's cursor is on a block of its own, in a buffer, with nothing ahead of it.
spec fn Ledger.can_fill(self, process: u32) -> Bool {
  cursor = @cursors.get(process) else return false
  block = @blocks.get(cursor.block) else return false
  block.serial != vacant
    and block.serial % block_size == 0
    and block.process == process
    and block.start < @buffers_end
    and block.is_blank_from(cursor.filled)
}

spec fn Block.is_blank_from(self, at: Int) -> Bool {
  ends_by(@used, at) and ends_by(@held, at) and ends_by(@shared, at)
}

spec fn ends_by(mask: u64, at: Int) -> Bool {
  opaque

  claim mask != 0 or result

  at < 0 or at >= block_size or mask >> at == 0
}

spec fn Block.stays_blank(self, before: Block) -> Bool {
  every at: u32 { not before.is_blank_from(at) or @is_blank_from(at) }
}

spec fn Block.entry_count(self) -> Int { places_in(@used) }

spec fn Block.page_count(self) -> Int { places_in(@pages()) }

spec fn places_in(mask: u64) -> Int {
  opaque

  claim 0 <= result <= block_size and (result == 0) == (mask == 0)

  mask.count_ones()
}

spec fn Block.has_counts_of(self, other: Block) -> Bool {
  @entry_count() == other.entry_count() and @page_count() == other.page_count()
}

proof fn gains_a_place(mask: u64, at: Position) {
  require ends_by(mask, at)
  claim places_in(mask | (u64(1) << at)) == places_in(mask) + 1
}

proof fn has_a_vacant_block(ledger: Ledger) {
  require ledger.has_sound_blocks(none)
  claim ledger.vacant_blocks.out() <= ledger.size + ledger.cursors.size

  few_are_empty(ledger, ledger.blocks.size)
}

// Among the first few blocks, each one in use has an entry or a cursor of its own.
proof fn few_are_empty(ledger: Ledger, end: Int) {
  require ledger.has_sound_blocks(none), 0 <= end <= ledger.blocks.size
  decreases end
  claim ledger.blocks[..end].count(block => block.serial != vacant)
    <= ledger.blocks[..end].sum(block => block.entry_count())
      + ledger.cursors.count(cursor => cursor.block < end)

  if end > 0 { few_are_empty(ledger, end - 1) }
}
