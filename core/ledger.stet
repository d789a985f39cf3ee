// Keeps each process's entries in the order that they were written, in about four bytes each.
//
// A process fills a block of 64 places, and then starts another. An entry keeps its place for life,
// and is a word and a few flags. The flags are bits of the block's masks, so that one cache line
// answers for 64 entries, and removing any of them is one store.
//
// An entry is a page if it's flagged as held or as shared. One with neither flag is a marker, which
// keeps the place of a record in another table.
//
// The words are all in one list, which has three parts:
// - The nursery is a ring of buffers, where a block's serial chooses its buffer. So a recent
//   entry's word can be loaded along with its block, and most short-lived entries are never moved.
// - Each process has a buffer of its own, for when an open block has its turn in the nursery.
// - Older blocks follow, with the removed words squeezed out. When a third of this part is waste,
//   it's compacted, a little each time that a block joins it.

part proofs/ledger

import ./chains { Chains }
import ./pool { Pool }
import ./tree { vacant }

pub const block_size = 64

// How many words fit in a line of the cache.
const words_per_line = 16

// The most buffers in the nursery, which then takes 8 MB. A larger one would only be faster.
const largest_nursery = 1 << 15

// An older block's words come after its number and their count.
const header_size = 2

// How many words are compacted for each block that's added. This is far more than a block adds, so
// the list hardly grows during a pass.
const compaction_step = 1024

pub type Position = Int where 0 <= it < block_size
pub data Place { block: u32, at: Position }

pub fn Place.span(self) -> Span { Span { block: @block, mask: @bit() } }

fn Place.bit(self) -> u64 { u64(1) << @at }

fn Place.is_in(self, mask: u64) -> Bool { (mask >> @at) & 1 != 0 }

// Some of the places in one block. A loop visits them oldest first.
pub data Span { block: u32 = 0, mask: u64 = 0 }

pub Span is Iterator {
  inline fn next(edit self) -> Place? {
    claim every other: Span {
      match result {
        some(place) =>
          @size_without(other) == (old self).size_without(other) - Int(not other.includes(place))
        none => (old self).size_without(other) == 0 and @mask == 0
      }
    }

    if @mask == 0 { return none }
    at = @mask.trailing_zeros()
    @mask &= @mask - 1
    Place { block: @block, at }
  }
}

pub fn Span.size(self) -> Int { @mask.count_ones() }

pub spec fn Span.size_without(self, other: Span) -> Int {
  opaque

  claim if other.mask & ~@mask == 0 { result == @size() - other.size() }

  (@mask & ~other.mask).count_ones()
}

pub fn Span.includes(self, place: Place) -> Bool { place.is_in(@mask) }

// Consecutive entries of one block. Unlike a Span, it can be kept after they've been removed.
pub data Run { first_serial: Int = vacant, block: u32 = 0, size: u32 = 0 }

type Block {
  // The serial of its first place, which is a multiple of the block's size. The others count up
  // from that, and no serial is ever used again.
  serial: Int = vacant,
  used: u64 = 0,
  // The flags of the places in use: the pages that the process still holds, those that have ever
  // been shared, and the entries that are in a queue of disposable pages.
  held: u64 = 0,
  shared: u64 = 0,
  queued: u64 = 0,
  // The places that have words, and where the first of those is.
  stored: u64 = 0,
  start: Size = 0,
  process: u32 = 0,
  group: u32 = 0,
}

fn Block.pages(self) -> u64 { @used & (@held | @shared) }

fn Block.plain(self) -> u64 { @held & ~@shared }

inline fn Block.fill(edit self, place: Place, is_page: Bool) {
  proved require @is_blank_from(place.at)
  claim @is_blank_from(place.at + 1) and place.is_in(@pages()) == is_page
  claim @entry_count() == (old self).entry_count() + 1
  claim @page_count() == (old self).page_count() + Int(is_page)

  spec pages = @pages()
  proof gains_a_place(@used, place.at)
  proof gains_a_place(pages, place.at)
  @used |= place.bit()
  if is_page { @held |= place.bit() }
  prove @pages() == if is_page { pages | place.bit() } else { pages }
}

inline fn Block.clear(edit self, span: Span) {
  proved require span.mask & ~@used == 0
  claim @stays_blank(old self) and @entry_count() == (old self).entry_count() - span.size()
  claim @page_count() == (old self).page_count() - (span.mask & (old self).pages()).count_ones()

  @used &= ~span.mask
}

inline fn Block.mark_shared(edit self, page: Place) {
  claim @stays_blank(old self) and @has_counts_of(old self)

  if not page.is_in(@pages()) { panic("only a page in use is shared") }
  @shared |= page.bit()
}

inline fn Block.unmark_held(edit self, page: Place) {
  claim @stays_blank(old self) and @has_counts_of(old self)

  if not page.is_in(@shared) { panic("a plain page is freed when its taker lets go") }
  @held &= ~page.bit()
}

// A process's open block, and how many places it has filled there. With none filled, it has none.
type Cursor { block: u32 = 0, buffer: u32 = 0, filled: u32 = 0 }

// A pass has moved all that's worth keeping from below `from` to below `to`.
type Compaction { from: Size, to: Size }

pub type Ledger {
  blocks: List<Block>,
  vacant_blocks: Pool,
  blocks_by_process: Chains,
  cursors: List<Cursor>,
  // The block that last had each buffer of the nursery. Their number is a power of two.
  nursery: List<u32>,
  words: List<u32>,
  buffers_end: Size,
  words_end: Size,
  // How many entries there are, and how many the tables were sized for.
  size: Int = 0,
  room: Size,
  compaction: Compaction? = none,
  last_serial: Int = 0,
}

pub fn Ledger.new(entries: Size, processes: Size) -> Ledger {
  claim result.is_sound()
  claim every group: u32 { result.pages_in(group) == 0 }

  // At worst, each entry is the last one left in its block.
  blocks = min(entries + processes, Int(u32.max_value()) - processes)
  nursery_size = min(2 << processes.bit_width(), largest_nursery)
  buffers_end = (nursery_size + processes) * block_size
  most_needed = entries + blocks * header_size
  Ledger {
    blocks: List.filled(blocks, Block {}),
    vacant_blocks: Pool.new(blocks),
    blocks_by_process: Chains.new(blocks, processes),
    cursors: List.filled(processes, Cursor {}),
    nursery: List.filled(nursery_size, u32(0)),
    words: List.filled(buffers_end + 2 * most_needed + compaction_step, u32(0)),
    buffers_end,
    words_end: buffers_end,
    room: entries,
  }
}

// Adds a page that the process holds, or else a marker.
pub inline fn Ledger.append(
  edit self,
  process: u32,
  group: u32,
  word: u32,
  is_page: Bool = true,
) -> Place {
  proved require @is_sound()
  claim @is_sound()
  claim every other: u32 {
    @pages_in(other) == (old self).pages_in(other) + Int(is_page and other == group)
  }

  claim @group(result.block) == group
  claim if is_page { @find(result.block, @serial(result)) == result }

  if @size >= @room { panic("there's room for every page, share and stand-in") }
  if @cursors[process].filled % block_size == 0 { @open(process, group) }
  edit cursor = @cursors[process]
  place = Place { block: cursor.block, at: cursor.filled }
  cursor.filled += 1
  @words[Int(cursor.buffer) * block_size + place.at] = word
  edit block = @blocks[place.block]
  if block.group != group { panic("a process keeps its group until it's retired") }
  block.fill(place, is_page)
  @size += 1
  place
}

// Removes one or more of a group's pages.
pub inline fn Ledger.remove_pages(edit self, span: Span, group: u32) {
  proved require @is_sound()
  claim @is_sound()
  claim every other: u32 {
    @pages_in(other) == (old self).pages_in(other) - if other == group { span.size() } else { 0 }
  }

  block = @blocks[span.block]
  if span.mask == 0 or span.mask & ~block.pages() != 0 { panic("only a page in use is freed") }
  if block.group != group { panic("a page is freed from the group that it's charged to") }
  @remove(span)
}

pub inline fn Ledger.remove_marker(edit self, place: Place) {
  proved require @is_sound()
  claim @is_sound() and @has_pages_of(old self)

  block = @blocks[place.block]
  if not place.is_in(block.used & ~block.pages()) { panic("a record leads to its own marker") }
  @remove(place.span())
}

inline fn Ledger.remove(edit self, span: Span) {
  proved require @is_sound()
  proved require span.block < @blocks.size and span.mask != 0
  proved require span.mask & ~@blocks[span.block].used == 0
  spec was = old @blocks[span.block]
  claim @is_sound()
  claim every other: u32 {
    @pages_in(other)
      == (old self).pages_in(other)
        - if other == was.group { (span.mask & was.pages()).count_ones() } else { 0 }
  }

  edit block = @blocks[span.block]
  block.clear(span)
  @size -= span.size()
  if block.used == 0 and not @is_open(span.block) { @free(span.block) }
}

// Lets a process's number be used again. The entries that it leaves keep their places.
pub fn Ledger.retire(edit self, process: u32) {
  proved require @is_sound()
  claim @is_sound() and @has_pages_of(old self)

  @close(process)
  while @blocks_by_process.first(process) is some(block) { @blocks_by_process.detach(block) }
}

pub inline fn Ledger.serial(self, place: Place) -> Int { @blocks[place.block].serial + place.at }

// Returns the page that has this serial, unless it has been removed.
pub inline fn Ledger.find(self, block: u32, serial: Int) -> Place? {
  claim if result is some(page) { page.block == block and @pages_in(@group(block)) > 0 }

  @words.prefetch(@nursery_offset(serial))
  found = try @blocks.get(block)
  place = Place { block, at: position(serial) }
  if found.serial == serial - place.at and place.is_in(found.pages()) { place } else { none }
}

pub fn position(serial: Int) -> Position { serial & (block_size - 1) }

pub fn Ledger.process(self, block: u32) -> u32 { @blocks[block].process }

pub fn Ledger.group(self, block: u32) -> u32 { @blocks[block].group }

pub inline fn Ledger.word(self, place: Place) -> u32 { @words[@offset(place)] }

// Returns the word that the entry had.
pub inline fn Ledger.replace_word(edit self, place: Place, word: u32) -> u32 {
  proved require @is_sound()
  claim @is_sound() and @has_pages_of(old self)

  offset = @offset(place)
  replace(edit @words[offset], word)
}

pub fn Ledger.is_plain(self, place: Place) -> Bool { place.is_in(@blocks[place.block].plain()) }

pub fn Ledger.is_queued(self, place: Place) -> Bool { place.is_in(@blocks[place.block].queued) }

pub fn Ledger.is_held(self, place: Place) -> Bool { place.is_in(@blocks[place.block].held) }

pub inline fn Ledger.mark_queued_if(edit self, place: Place, is_queued: Bool) {
  proved require @is_sound()
  claim @is_sound() and @has_pages_of(old self)

  @blocks[place.block].queued |= u64(Int(is_queued)) << place.at
}

pub fn Ledger.unmark_queued(edit self, place: Place) {
  proved require @is_sound()
  claim @is_sound() and @has_pages_of(old self)

  @blocks[place.block].queued &= ~place.bit()
}

pub inline fn Ledger.mark_shared(edit self, page: Place) {
  proved require @is_sound()
  claim @is_sound() and @has_pages_of(old self)

  @blocks[page.block].mark_shared(page)
}

// Notes that a shared page's taker has let go of it.
pub inline fn Ledger.unmark_held(edit self, page: Place) {
  proved require @is_sound()
  claim @is_sound() and @has_pages_of(old self)

  @blocks[page.block].unmark_held(page)
}

pub fn Ledger.first_block(self, process: u32) -> u32? { @blocks_by_process.first(process) }

// The next block of the same process.
pub fn Ledger.next_block(self, block: u32) -> u32? { @blocks_by_process.next(block) }

pub fn Ledger.entries(self, block: u32) -> Span { Span { block, mask: @blocks[block].used } }

// The entries whose words are links to other tables.
pub fn Ledger.linked(self, span: Span) -> Span {
  Span { ..span, mask: span.mask & ~@blocks[span.block].plain() }
}

pub fn Ledger.plain(self, span: Span) -> Span {
  Span { ..span, mask: span.mask & @blocks[span.block].plain() }
}

pub fn Ledger.queued(self, span: Span) -> Span {
  Span { ..span, mask: span.mask & @blocks[span.block].queued }
}

// Those of a run's entries that are still there.
pub inline fn Ledger.remaining(self, run: Run) -> Span {
  block = @blocks[run.block]
  first = position(run.first_serial)
  if block.serial != run.first_serial - first { return Span { block: run.block } }
  all = (u64.max_value() >> (block_size - Int(run.size))) << first
  Span { block: run.block, mask: block.used & all }
}

pub fn Ledger.prefetch_block(self, block: u32) { @blocks.prefetch(block) }

pub inline fn Ledger.prefetch_word(self, place: Place) { @words.prefetch(@offset(place)) }

pub inline fn Ledger.prefetch_words(self, span: Span) {
  if span.mask == 0 { return }
  first = @offset(Place { block: span.block, at: span.mask.trailing_zeros() })
  last = @offset(Place { block: span.block, at: span.mask.bit_width() - 1 })
  for at in [first, (first + last) / 2, last] { @words.prefetch(at) }
}

inline fn Ledger.offset(self, place: Place) -> Int { @blocks[place.block].offset(place.at) }

inline fn Block.offset(self, at: Position) -> Int {
  @start + (@stored & ((u64(1) << at) - 1)).count_ones()
}

inline fn Ledger.nursery_offset(self, serial: Int) -> Int {
  serial & (@nursery.size * block_size - 1)
}

fn Ledger.is_open(self, block: u32) -> Bool {
  cursor = @cursors[@blocks[block].process]
  cursor.block == block and cursor.filled > 0
}

fn Ledger.open(edit self, process: u32, group: u32) {
  proved require @is_sound()
  proved require @size < @room
  claim @has_pages_of(old self) and @size == old @size
  claim process < @cursors.size and @cursors[process].filled == 0 and @can_fill(process)
  claim @is_sound_but_for(@cursors[process].block)

  @close(process)
  @last_serial += block_size
  start = @claim_buffer() else ((@nursery.size + process) * block_size)
  proof has_a_vacant_block(self)
  block = @vacant_blocks.get() else @run_out_of_blocks()
  @prefetch_block(@vacant_blocks.upcoming())
  if start < @nursery.size * block_size { @nursery[start / block_size] = block }
  @blocks[block] = Block { serial: @last_serial, stored: u64.max_value(), start, process, group }
  @blocks_by_process.push(process, block)
  @cursors[process] = Cursor { block, buffer: u32(start / block_size) }
}

fn Ledger.run_out_of_blocks(self) -> never {
  // There are always enough, unless the worst case has more than 32 bits can number.
  proved require @room + 2 * @cursors.size > u32.max_value()

  panic("there are no more numbers for blocks")
}

// Empties the next block's buffer in the nursery, unless that's still being filled.
fn Ledger.claim_buffer(edit self) -> Size? {
  proved require @is_sound()
  claim @is_sound() and @has_pages_of(old self) and @size == old @size
  claim if result is some(found) { found < @buffers_end }

  start = @nursery_offset(@last_serial)
  earlier = @nursery[start / block_size]
  if @blocks[earlier].serial != vacant and @blocks[earlier].start == start {
    if @is_open(earlier) { return none }
    @move_out(earlier)
  }

  next = @nursery_offset(start + block_size)
  @prefetch_block(@nursery[next / block_size])
  for at in 0..block_size by words_per_line { @words.prefetch(next + at) }
  start
}

fn Ledger.close(edit self, process: u32) {
  proved require @is_sound()
  claim @is_sound() and @has_pages_of(old self) and @size == old @size
  claim process < @cursors.size and @cursors[process].filled == 0

  cursor = replace(edit @cursors[process], Cursor {})
  if cursor.filled == 0 { return }
  if @blocks[cursor.block].used == 0 {
    @free(cursor.block)
  } else if @blocks[cursor.block].start >= @nursery.size * block_size {
    @move_out(cursor.block)
  }
}

// Moves a block's words out of their buffer.
fn Ledger.move_out(edit self, block: u32) {
  proved require @is_sound()
  proved require @is_closed(block)
  claim @is_sound() and @has_pages_of(old self)

  @words_end = @pack(block, @words_end)
  if @compaction is some(pass) {
    @compact(pass)
  } else if 2 * (@words_end - @buffers_end) > 3 * @words_needed() {
    @compact(Compaction { from: @buffers_end, to: @buffers_end })
  }
}

// The words that all entries and their headers would take, with no waste.
fn Ledger.words_needed(self) -> Int { @size + header_size * @vacant_blocks.out() }

fn Ledger.free(edit self, block: u32) {
  proved require @is_sound_but_for(block) and @is_closed(block) and @blocks[block].used == 0
  claim @is_sound() and @has_pages_of(old self)

  @blocks[block] = Block {}
  @blocks_by_process.remove(block)
  @vacant_blocks.put(block)
}

// Moves a block's words, which mustn't be overwritten before they're read. Returns where they end.
fn Ledger.pack(edit self, number: u32, to: Size) -> Size {
  proved require @has_sound_blocks(none) and @is_closed(number)

  // There's always room for a whole block.
  proved require to + header_size + block_size <= @words.size
  claim @has_sound_blocks(none) and @has_pages_of(old self) and @words.size == old @words.size
  claim result == to + header_size + (old @blocks[number]).entry_count()
  claim every from: Size {
    @needed_after(from)
      <= (old self).needed_after(from) + if to + header_size > from { result - to } else { 0 }
  }

  block = @blocks[number]
  kept = @entries(number)
  start = to + header_size
  @words[to] = number
  @words[to + 1] = u32(kept.size())
  if block.stored == block.used {
    @words.copy_items(block.start, start, kept.size())
  } else {
    var end = start
    for place in kept {
      @words[end] = @words[block.offset(place.at)]
      end += 1
    }
  }

  @blocks[number].stored = kept.mask
  @blocks[number].start = start
  start + kept.size()
}

fn Ledger.compact(edit self, pass: Compaction) {
  proved require @has_sound_blocks(none) and @keeps_pace(pass, credit: header_size + block_size)
  proved require @words.size == @buffers_end + 2 * @most_needed() + compaction_step
  claim @is_sound() and @has_pages_of(old self)

  var from = pass.from, to = pass.to, stop = pass.from
  while stop < min(from + compaction_step, @words_end) {
    @prefetch_block(@words[stop])
    stop += header_size + Int(@words[stop + 1])
  }

  while from < stop {
    invariant @has_sound_blocks(none) and @has_pages_of(old self)
    invariant @words.size == old @words.size and @buffers_end <= to <= from
    invariant to + @needed_after(from) <= pass.to + (old self).needed_after(pass.from)

    block = @words[from]
    start = from + header_size
    from = start + @words[from + 1]
    proof moves_past(self, start - header_size, from, block)

    // Otherwise the block has been freed since these words were written.
    if @blocks[block].start == start { to = @pack(block, to) }
    if to > from { panic("a block never outgrows its header's count") }
  }

  if from < @words_end {
    @compaction = Compaction { from, to }
  } else {
    @compaction = none
    @words_end = to
  }
}

// How many pages in use are charged to a group. Each is in one block, which has one group.
pub spec fn Ledger.pages_in(self, group: u32) -> Int {
  claim result >= 0

  @blocks.sum(block => if block.group == group { block.page_count() } else { 0 })
}

pub spec fn Ledger.has_pages_of(self, other: Ledger) -> Bool {
  every group: u32 { @pages_in(group) == other.pages_in(group) }
}
