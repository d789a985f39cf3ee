// The pages that are in use, and which processes hold each.
//
// A hold is one process's use of one page. Most pages are never shared, so the hold of the process
// that took a page is kept in the page's own slot, and has the page's number. Any other hold is a
// share. Shares are numbered after the pages, and are found through a hash table.

import ./chains { Chains }
import ./groups { vacant }
import ./pool { Pool }

// The taker of a page that only its sharers still hold.
const nobody: u32 = 0xffff_ffff

// 2^64 divided by the golden ratio, which spreads out keys that are close together.
const hash_multiplier: u64 = 0x9e37_79b9_7f4a_7c15

// Refers to a page. Once that's freed, the handle never refers to another, though its index is
// used again.
pub type Page { pub readonly index: u32, serial: Int }

Page is Equal

// A disposable page, such as a clean copy of a file, may be taken back at any time. An essential
// one is kept for as long as a living process holds it.
pub type Kind = essential | disposable

// Each group has two queues of pages that it could give up, oldest first. An abandoned page is one
// that only victims hold.
type Queue = disposable | abandoned

type Slot {
  serial: Int = vacant,
  group: u32 = 0,
  kind: Kind = :essential,
  queue: Queue? = none,
  taker: u32 = nobody,
  holds: u32 = 0,
  // How many living processes hold it, and their numbers XORed together. When there's one left,
  // that's its number.
  living: u32 = 0,
  living_xor: u32 = 0,
}

type Share { page: u32 = 0, process: u32 = 0 }

pub type Pages {
  slots: List<Slot>,
  vacant_slots: Pool,
  shares: List<Share>,
  vacant_shares: Pool,
  holds_by_process: Chains,
  shares_by_page: Chains,
  // There are as many buckets as there's room for shares.
  shares_by_bucket: Chains,
  queues: Chains,
  disposable_counts: List<u32>,
  last_serial: Int = 0,
}

pub fn Pages.new(pages: Size, shares: Size, processes: Size, groups: Size) -> Pages {
  Pages {
    slots: List.filled(pages, Slot {}),
    vacant_slots: Pool.new(pages),
    shares: List.filled(shares, Share {}),
    vacant_shares: Pool.new(shares),
    holds_by_process: Chains.new(pages + shares, processes),
    shares_by_page: Chains.new(shares, pages),
    shares_by_bucket: Chains.new(shares, shares),
    queues: Chains.new(pages, 2 * groups),
    disposable_counts: List.filled(groups, u32(0)),
  }
}

// Adds a page that has been charged to the group, and that the process holds.
pub inline fn Pages.add(edit self, process: u32, group: u32, kind: Kind) -> Page {
  page = @vacant_slots.get() else panic("the root's limit leaves a slot for every charge")
  @last_serial += 1
  @slots[page] = Slot {
    serial: @last_serial,
    group,
    kind,
    taker: process,
    holds: 1,
    living: 1,
    living_xor: process,
  }

  @holds_by_process.push(process, page)
  @queue_by_kind(page)
  @handle(page)
}

pub inline fn Pages.remove(edit self, page: u32) {
  require not @is_held(page)

  @move_to(page, none)
  @slots[page].serial = vacant
  @vacant_slots.put(page)
}

// Adds a hold for a living process that doesn't have one. Returns false if there's no room for it.
pub fn Pages.add_share(edit self, process: u32, page: u32) -> Bool {
  share = @vacant_shares.get() else return false
  @shares[share] = Share { page, process }
  @holds_by_process.push(process, @hold_for(share))
  @shares_by_page.push(page, share)
  @shares_by_bucket.push(@bucket(process, page), share)
  if @is_abandoned(page) { @queue_by_kind(page) }
  edit slot = @slots[page]
  slot.holds += 1
  slot.living += 1
  slot.living_xor ^= process
  true
}

pub inline fn Pages.remove_hold(edit self, hold: u32) {
  @slots[@page_of(hold)].holds -= 1
  @holds_by_process.remove(hold)
  if @share_for(hold) is some(share) {
    @shares_by_page.remove(share)
    @shares_by_bucket.remove(share)
    @vacant_shares.put(share)
  } else {
    @slots[hold].taker = nobody
  }
}

// Stops counting a process among a page's living holders.
pub inline fn Pages.remove_living(edit self, process: u32, page: u32) {
  edit slot = @slots[page]
  slot.living -= 1
  slot.living_xor ^= process
  if slot.living == 0 and slot.holds > 0 { @move_to(page, :abandoned) }
}

pub fn Pages.handle(self, page: u32) -> Page { Page { index: page, serial: @slots[page].serial } }

// Returns the page's slot, or none if it has been freed.
pub fn Pages.find(self, page: Page) -> u32? {
  if @slots.get(page.index)?.serial == page.serial { page.index } else { none }
}

pub inline fn Pages.find_hold(self, process: u32, page: u32) -> u32? {
  if @slots[page].taker == process { return page }
  if @shares_by_page.first(page) is none { return none }

  var next = @shares_by_bucket.first(@bucket(process, page))
  while next is some(share) {
    if @shares[share] == Share { page, process } { return @hold_for(share) }
    next = @shares_by_bucket.next(share)
  }

  none
}

pub fn Pages.group(self, page: u32) -> u32 { @slots[page].group }

pub fn Pages.is_held(self, page: u32) -> Bool { @slots[page].holds > 0 }

// Whether a hold is its page's only one, and belongs to the living process that took the page.
pub fn Pages.is_only_hold(self, hold: u32) -> Bool {
  @slots.get(hold) is some(slot) and slot.holds == 1 and slot.living == 1
}

pub fn Pages.is_abandoned(self, page: u32) -> Bool { @slots[page].queue == :abandoned }

// The process that a page is private to, if just one living process holds it.
pub fn Pages.sole_holder(self, page: u32) -> u32? {
  if @slots[page].living == 1 { @slots[page].living_xor } else { none }
}

pub fn Pages.first_hold_of(self, process: u32) -> u32? { @holds_by_process.first(process) }

// The next hold of the same process.
pub fn Pages.next_hold(self, hold: u32) -> u32? { @holds_by_process.next(hold) }

pub fn Pages.first_hold_on(self, page: u32) -> u32? {
  if @slots[page].taker != nobody { page } else { @hold_for(try @shares_by_page.first(page)) }
}

pub fn Pages.process_of(self, hold: u32) -> u32 {
  if @share_for(hold) is some(share) { @shares[share].process } else { @slots[hold].taker }
}

pub fn Pages.page_of(self, hold: u32) -> u32 {
  if @share_for(hold) is some(share) { @shares[share].page } else { hold }
}

pub fn Pages.disposable_count(self, group: u32) -> Int { @disposable_counts[group] }

pub fn Pages.oldest_disposable(self, group: u32) -> u32? {
  @queues.first(queue_number(group, :disposable))
}

pub fn Pages.first_abandoned(self, group: u32) -> u32? {
  @queues.first(queue_number(group, :abandoned))
}

// Puts a page where it belongs while a living process holds it.
inline fn Pages.queue_by_kind(edit self, page: u32) {
  @move_to(page, if @slots[page].kind is :disposable { :disposable } else { none })
}

inline fn Pages.move_to(edit self, page: u32, queue: Queue?) {
  edit slot = @slots[page]
  if slot.queue is not none { @queues.remove(page) }
  if slot.queue == :disposable { @disposable_counts[slot.group] -= 1 }
  slot.queue = queue
  if queue is some(joined) { @queues.push(queue_number(slot.group, joined), page) }
  if queue == :disposable { @disposable_counts[slot.group] += 1 }
}

fn queue_number(group: u32, queue: Queue) -> u32 { 2 * group + u32(Int(queue)) }

fn Pages.hold_for(self, share: u32) -> u32 { u32(@slots.size + share) }

fn Pages.share_for(self, hold: u32) -> u32? {
  if hold < @slots.size { none } else { u32(hold - @slots.size) }
}

fn Pages.bucket(self, process: u32, page: u32) -> u32 {
  hash = ((u64(process) << 32) | u64(page)) *% hash_multiplier
  u32(hash.mul_high(u64(@shares.size)))
}
