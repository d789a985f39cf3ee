// The pages that have been shared.
//
// A hold is one process's use of one page. The taker's is the page's own entry, while that's
// flagged as held. Any other is a share, which has a record here and a marker in the sharer's
// ledger.
//
// A shared page's word starts a short chain, which runs through its shares, oldest first, and ends
// with its index. A page that outgrows that, or is abandoned, gets a detail and a roster instead.

part of pages

const longest_chain = 8

// What a linked entry's word, or a share's `next`, leads to.
type Link =
  | index(u32)
  | share(u32)
  | detail(u32)
  // The entry is no page, but marks this share's place among its process's holds.
  | borrowed(u32)

// No table has more than 2^30 slots, which leaves two bits for the case.
const number_bits = 30

fn target(word: u32) -> u32 { word & ((1 << number_bits) - 1) }

inline fn Link.encode(self) -> u32 {
  match self {
    :index(number) => number
    :share(number) => (1 << number_bits) | number
    :detail(number) => (2 << number_bits) | number
    :borrowed(number) => (3 << number_bits) | number
  }
}

inline fn Link.decode(word: u32) -> Link {
  number = target(word)
  match word >> number_bits {
    0 => :index(number)
    1 => :share(number)
    2 => :detail(number)
    else => :borrowed(number)
  }
}

// Its two places are taken apart, so that it fits in 20 bytes.
type Share {
  // The next link of the chain, or the number of the share's line on a roster. A vacant share has
  // the next vacant one XORed with its own number plus 1, so that zeros link the whole table.
  next: u32 = 0,
  process: u32 = 0,
  page_block: u32 = 0,
  entry_block: u32 = 0,
  page_at: u8 = 0,
  entry_at: u8 = 0,
  is_living: Bool = false,
  // The page's mark, if this is its oldest share.
  mark: Mark = :blank,
}

// A note that an emergency may put on a page that has a share. It's lost if the page's holds
// change.
pub type Mark = blank | red | blue

fn Share.page(self) -> Place { Place { block: @page_block, at: @page_at } }

fn Share.entry(self) -> Place { Place { block: @entry_block, at: @entry_at } }

type Detail {
  index: u32 = 0,
  page_block: u32 = 0,
  page_at: u8 = 0,
  is_disposable: Bool = false,
  is_abandoned: Bool = false,
  // A disposable page that's shared after it was abandoned counts as new, but can't change its
  // place. So a stand-in is queued for it, which is the only entry of its block.
  has_stand_in: Bool = false,
  stand_in_block: u32 = 0,
  // How many living processes have shares, and their numbers XORed together. When there's one left,
  // that's its number.
  living: u32 = 0,
  living_xor: u32 = 0,
}

fn Detail.page(self) -> Place { Place { block: @page_block, at: @page_at } }

// It has no share if it's the taker's.
pub data Hold { page: Place, share: u32? }

// The living processes that hold a page. If there's just one, the page is private to it.
pub type Living = nobody | one(u32) | several

pub inline fn Pages.living(self, page: Place) -> Living {
  taker = @taker(page.block)
  has_taker = @has_living_taker(page)
  var link = @link(page)
  if link is :detail(number) {
    detail = @details[number]
    if detail.living > 0 {
      return if has_taker or detail.living > 1 { :several } else { :one(detail.living_xor) }
    }
  }

  var found: u32? = none
  while link is :share(number) {
    share = @shares[number]
    if share.is_living {
      if has_taker or found is not none { return :several }
      found = share.process
    }

    link = Link.decode(share.next)
  }

  if found is some(sharer) { return :one(sharer) }
  if has_taker { :one(taker) } else { :nobody }
}

// How many living processes hold a page. It takes no longer for a crowd.
pub fn Pages.count_living(self, page: Place) -> Int {
  var count = Int(@has_living_taker(page)), link = @link(page)
  if link is :detail(detail) { return count + @details[detail].living }

  while link is :share(share) {
    count += Int(@shares[share].is_living)
    link = Link.decode(@shares[share].next)
  }

  count
}

// The oldest hold that a living process has on a page.
pub fn Pages.first_living(self, page: Place) -> Hold? {
  takers = Hold { page, share: none }
  if @has_living_taker(page) { takers } else { @next_living(takers) }
}

// The next oldest hold that a living process has on the same page.
pub fn Pages.next_living(self, hold: Hold) -> Hold? {
  var share = try @share_after(hold.page, hold.share)
  while not @shares[share].is_living { share = try @share_after(hold.page, share) }
  Hold { page: hold.page, share }
}

// Of a page's living holds, just one stands for it. That's the taker's if possible, since the
// others can then be ruled out without following a link.
pub inline fn Pages.stands_for_page(self, hold: Hold) -> Bool {
  if @has_living_taker(hold.page) { hold.share is none } else { @next_living(hold) is none }
}

pub inline fn Pages.mark(self, page: Place) -> Mark {
  @shares[@share_after(page, none) else return :blank].mark
}

pub inline fn Pages.set_mark(edit self, page: Place, mark: Mark) {
  share = @share_after(page, none) else panic("only a page with a share is marked")
  @shares[share].mark = mark
}

pub fn Pages.holder(self, hold: Hold) -> u32 {
  if hold.share is some(share) { @sharer(share) } else { @taker(hold.page.block) }
}

inline fn Pages.has_living_taker(self, page: Place) -> Bool {
  @entries.is_held(page) and not @is_victim[@taker(page.block)]
}

// The share that follows one of a page's shares, or else its first.
inline fn Pages.share_after(self, page: Place, previous: u32?) -> u32? {
  var link = @link(page)
  if link is :detail(detail) {
    share = previous else return @rosters.first(detail)
    return @rosters.next(@shares[share].next)
  }

  if previous is some(share) { link = Link.decode(@shares[share].next) }
  if link is :share(next) { next } else { none }
}

pub inline fn Pages.find_hold(self, process: u32, page: Place) -> Hold? {
  // Nobody but its taker holds a plain page, so stripping a victim's takes nothing from the living.
  claim if @is_plain(page) { (result is not none) == (@taker(page.block) == process) }

  if @taker(page.block) == process and @entries.is_held(page) { return Hold { page, share: none } }

  if @is_plain(page) { return none }

  var link = @link(page)
  while link is :share(share) {
    if @sharer(share) == process { return Hold { page, share } }
    link = Link.decode(@shares[share].next)
  }

  :detail(detail) = link else return none
  Hold { page, share: try @rosters.find(detail, process) }
}

// The hold that one of a process's entries stands for, unless it has been released.
pub inline fn Pages.hold_at(self, entry: Place) -> Hold? {
  if @entries.is_held(entry) { return Hold { page: entry, share: none } }
  :borrowed(share) = @link(entry) else return none
  Hold { page: @shares[share].page(), share }
}

// The page that an entry was queued for, which is another if the entry is a stand-in.
pub inline fn Pages.page_queued_at(self, entry: Place) -> Place {
  if @link(entry) is :detail(detail) { @details[detail].page() } else { entry }
}

pub inline fn Pages.is_held(self, page: Place) -> Bool {
  if @entries.is_held(page) { return true }
  link = @link(page)
  link is :share(_) or (link is :detail(detail) and @rosters.first(detail) is not none)
}

pub fn Pages.page_with_detail(self, detail: u32) -> Place { @details[detail].page() }

pub fn Pages.can_add_share(self) -> Bool { @first_vacant_share < @shares.size }

// Adds a hold for a living process of that group, which doesn't have one. There has to be room.
pub inline fn Pages.add_share(edit self, process: u32, group: u32, page: Place) {
  share = @first_vacant_share
  @first_vacant_share = @shares[share].next ^ (share + 1)
  @shares.prefetch(@first_vacant_share)
  entry = @entries.append(process, group, Link.borrowed(share).encode(), is_page: false)
  @shares[share] = Share {
    process,
    page_block: page.block,
    entry_block: entry.block,
    page_at: u8(page.at),
    entry_at: u8(entry.at),
    is_living: true,
  }

  var last: u32? = none
  if not @is_plain(page) {
    var link = @link(page), length = 0
    while link is :share(other) {
      last = other
      length += 1
      link = Link.decode(@shares[other].next)
    }

    if link is :detail(_) or length == longest_chain { return @enroll(@detail_for(page), share) }
  }

  @shares[share].next = @relink(page, last, Link.share(share).encode())
  @entries.mark_shared(page)
}

// Ends a hold on a page that isn't plain.
pub inline fn Pages.remove_hold(edit self, hold: Hold) {
  share = hold.share else return @entries.unmark_held(hold.page)
  var link = @link(hold.page)
  if link is :detail(_) {
    if @shares[share].is_living { @withdraw(hold) }
    @rosters.remove(@shares[share].next)
  } else {
    var previous: u32? = none
    while link is :share(other) and other != share {
      previous = other
      link = Link.decode(@shares[other].next)
    }

    _ = @relink(hold.page, previous, @shares[share].next)
  }

  @free_share(share)
}

// Stops counting a victim's hold among the living ones.
pub fn Pages.withdraw(edit self, hold: Hold) {
  share = hold.share else return
  @shares[share].is_living = false
  if @link(hold.page) is :detail(detail) {
    @details[detail].living -= 1
    @details[detail].living_xor ^= @sharer(share)
  }
}

// Marks a page whose last living holder has let go.
pub fn Pages.abandon(edit self, page: Place) -> Change {
  detail = @detail_for(page)
  from = @unlist(detail)
  @details[detail].is_abandoned = true
  Change { from, to: :abandoned(detail) }
}

// Makes an abandoned page as good as new.
pub fn Pages.revive(edit self, page: Place) -> Change {
  detail = @detail_for(page)
  from = @unlist(detail)
  if not @details[detail].is_disposable { return Change { from, to: :kept } }

  word = Link.detail(detail).encode()
  stand_in = @entries.append(@stand_in_writer, @group(page), word, is_page: false)
  @entries.retire(@stand_in_writer)
  @disposable.add(@group(page), stand_in, true, edit @entries)
  @details[detail].has_stand_in = true
  @details[detail].stand_in_block = stand_in.block
  Change { from, to: :disposable }
}

// Takes a page that isn't plain from each of its holders, frees it, and returns how it stood.
pub inline fn Pages.remove(edit self, page: Place, group: u32, on_loss: fn(u32, Page)) -> Standing {
  claim @has_gained(old self, group, -1)

  first = @link(page)
  handle = @handle(page, @index_after(first))
  if @entries.is_held(page) { on_loss(@taker(page.block), handle) }

  var link = first, standing: Standing = if @entries.is_queued(page) { :disposable } else { :kept }
  while link is :share(share) {
    on_loss(@sharer(share), handle)
    link = Link.decode(@shares[share].next)
    @free_share(share)
  }

  if link is :detail(detail) {
    standing = @remove_detail(detail, process => on_loss(process, handle))
  }

  @entries.remove_pages(page.span(), group)
  @indexes.put(handle.index)
  standing
}

fn Pages.remove_detail(edit self, detail: u32, on_loss: fn(u32)) -> Standing {
  while @rosters.first(detail) is some(share) {
    on_loss(@sharer(share))
    @rosters.remove(@shares[share].next)
    @free_share(share)
  }

  @vacant_details.put(detail)
  @unlist(detail)
}

// Leaves a page neither abandoned nor queued, and returns how it stood before.
fn Pages.unlist(edit self, number: u32) -> Standing {
  edit detail = @details[number]
  if replace(edit detail.is_abandoned, false) { return :abandoned(number) }

  if replace(edit detail.has_stand_in, false) {
    @entries.remove_marker(Place { block: detail.stand_in_block, at: 0 })
  }

  @entries.unmark_queued(detail.page())
  if detail.is_disposable { :disposable } else { :kept }
}

// Returns a page's detail. If it has none yet, this makes one, and moves its chain to a roster.
fn Pages.detail_for(edit self, page: Place) -> u32 {
  var link = @link(page)
  if link is :detail(existing) { return existing }

  detail = @vacant_details.get() else panic("there's a detail for every page")
  @details[detail] = Detail {
    index: @index_after(link),
    page_block: page.block,
    page_at: u8(page.at),
    is_disposable: @entries.is_queued(page),
  }

  while link is :share(share) {
    link = Link.decode(@shares[share].next)
    @enroll(detail, share)
  }

  _ = @relink(page, none, Link.detail(detail).encode())
  detail
}

fn Pages.enroll(edit self, detail: u32, share: u32) {
  process = @sharer(share)
  @shares[share].next = @rosters.add(detail, process, share)
  if @shares[share].is_living {
    @details[detail].living += 1
    @details[detail].living_xor ^= process
  }
}

// Replaces the link that follows one of a page's shares, or else its first. Returns the old one.
inline fn Pages.relink(edit self, page: Place, previous: u32?, word: u32) -> u32 {
  share = previous else return @entries.replace_word(page, word)
  replace(edit @shares[share].next, word)
}

inline fn Pages.free_share(edit self, share: u32) {
  @entries.remove_marker(@shares[share].entry())
  @shares[share].next = @first_vacant_share ^ (share + 1)
  @first_vacant_share = share
}

inline fn Pages.index_after(self, first: Link) -> u32 {
  var link = first
  while link is :share(share) { link = Link.decode(@shares[share].next) }
  if link is :index(index) { return index }
  :detail(detail) = link else panic("a chain ends with an index or a detail")
  @details[detail].index
}

inline fn Pages.link(self, entry: Place) -> Link { Link.decode(@entries.word(entry)) }

inline fn Pages.sharer(self, share: u32) -> u32 { @shares[share].process }
