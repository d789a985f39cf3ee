// The pages that are in use, and which processes hold each.
//
// Indexes are soon scattered, so no table here is kept by index. A page is an entry in the ledger
// of the process that took it, and its handle says where. Pages that are taken together therefore
// lie together, and are later reclaimed or released together.
//
// Most pages are never shared. Such a page is plain: its entry's word is its index, its taker is
// alive and holds it, and nothing else is kept about it. holds.stet deals with the others.

part holds, prefetch

import ./ledger { Ledger, Place, Span, block_size }
import ./pool { Pool }
import ./queues { Queues }
import ./rosters { Rosters }

// Refers to a page. Once that's freed, the handle never refers to another, though its index is
// used again.
pub type Page { pub readonly index: u32, block: u32, serial: Int }

Page is Equal

// A disposable page, such as a clean copy of a file, may be taken back at any time. An essential
// one is kept for as long as a living process holds it.
pub type Kind = essential | disposable

// Whether a page could be given up. An abandoned one is held only by victims, and comes with its
// detail's number.
pub type Standing = kept | disposable | abandoned(u32)
pub data Change { from: Standing, to: Standing }

pub type Pages {
  indexes: Pool,
  entries: Ledger,
  disposable: Queues,
  shares: List<Share>,
  // This is past the last share if none is vacant.
  first_vacant_share: u32 = 0,
  details: List<Detail>,
  vacant_details: Pool,
  // The shares of each page that has a detail.
  rosters: Rosters,
  // A copy of each process's `is_killed`, since a page's taker has to be looked up here. It can't
  // be the only one: each request reads that flag from the slot that it has just loaded to check
  // its handle, and would be slower if it had to load this list too.
  is_victim: List<Bool>,
  // The ledger's number for an extra process, which no real one has. It writes the stand-ins.
  stand_in_writer: u32,
  // Scratch space for prefetching.
  links_ahead: List<u32>,
}
  claim @entries.is_sound()
  claim every method except [add, remove, remove_plain] { @entries.has_pages_of(old @entries) }

pub fn Pages.new(pages: Size, shares: Size, processes: Size, groups: Size) -> Pages {
  claim every group: u32 { result.used_by(group) == 0 }

  // A page with a stand-in has a share too.
  stand_ins = min(pages, shares)
  Pages {
    indexes: Pool.new(pages),
    entries: Ledger.new(pages + shares + stand_ins, processes + 1),
    disposable: Queues.new(pages, groups),
    shares: List.filled(shares, Share {}),
    details: List.filled(pages, Detail {}),
    vacant_details: Pool.new(pages),
    rosters: Rosters.new(pages, shares),
    is_victim: List.filled(processes, false),
    stand_in_writer: u32(processes),
    links_ahead: List.filled(batch_size * block_size, u32(0)),
  }
}

// Adds a page that has been charged to the group, and that the process holds.
pub inline fn Pages.add(edit self, process: u32, group: u32, kind: Kind) -> Page {
  claim @has_gained(old self, group, 1)
  claim @find(result) is some(found) and @group(found) == group

  index = @indexes.get() else panic("the root's limit leaves an index for every charge")
  page = @entries.append(process, group, index)
  handle = @handle(page, index)
  @disposable.add(group, page, kind is :disposable, edit @entries)
  handle
}

// Returns the page's place, or none if it has been freed.
pub inline fn Pages.find(self, page: Page) -> Place? { @entries.find(page.block, page.serial) }

pub fn Pages.group(self, page: Place) -> u32 { @entries.group(page.block) }

pub fn Pages.taker(self, block: u32) -> u32 { @entries.process(block) }

pub fn Pages.is_plain(self, page: Place) -> Bool { @entries.is_plain(page) }

pub fn Pages.plain(self, span: Span) -> Span { @entries.plain(span) }

// Frees a plain page's index. The caller then has to remove the page, and can do many at once.
pub inline fn Pages.recycle(edit self, page: Place) -> ignorable Page {
  index = @entries.word(page)
  @indexes.put(index)
  @handle(page, index)
}

// Removes one or more plain pages that have been recycled, and returns how many were disposable.
pub inline fn Pages.remove_plain(edit self, span: Span, group: u32) -> Int {
  claim @has_gained(old self, group, -span.size())

  disposable = @entries.queued(span).size()
  @entries.remove_pages(span, group)
  disposable
}

// A walk over a process's entries, in the order that it came by its pages and shares.
pub data Walk { block: u32?, steps: Size = 0 }

pub fn Pages.walk(self, process: u32) -> Walk { Walk { block: @entries.first_block(process) } }

// Returns the entries of the next block. The caller may remove those, but no later ones.
pub fn Pages.next_entries(edit self, edit walk: Walk) -> Span? {
  block = try walk.block
  if walk.steps % batch_size == 0 { @prefetch_holds(block) }
  walk = Walk { block: @entries.next_block(block), steps: walk.steps + 1 }
  @entries.entries(block)
}

// Returns the entries of the next block that aren't plain pages, for a caller that changes nothing.
pub fn Pages.next_linked(self, edit walk: Walk) -> Span? {
  block = try walk.block
  walk.block = @entries.next_block(block)
  @entries.linked(@entries.entries(block))
}

// Starts a process as living. Doing this as it's added, and not as it exits, means that its death
// is never the first write to its flag.
pub fn Pages.admit(edit self, process: u32) { @is_victim[process] = false }

pub fn Pages.mark_victim(edit self, process: u32) { @is_victim[process] = true }

// Forgets a process that holds nothing.
pub fn Pages.retire(edit self, process: u32) { @entries.retire(process) }

// Takes some of a group's oldest disposable pages off its queue. The caller has to free them.
pub fn Pages.pop_disposable(edit self, group: u32, wanted: Int) -> Span {
  @disposable.pop(group, wanted, @entries)
}

inline fn Pages.handle(self, page: Place, index: u32) -> Page {
  Page { index, block: page.block, serial: @entries.serial(page) }
}

// How many pages in use are charged to a group.
pub spec fn Pages.used_by(self, group: u32) -> Int { @entries.pages_in(group) }

// Whether one group has that many more pages than before, and each other has as many.
pub spec fn Pages.has_gained(self, before: Pages, group: u32, pages: Int) -> Bool {
  every other: u32 {
    @used_by(other) == before.used_by(other) + if other == group { pages } else { 0 }
  }
}
