// Loads what's about to be freed into the cache. Nothing here changes an answer.
//
// Freeing a shared page follows several links, and each would miss the cache. So these go over a
// batch of pages once for each link, which lets the misses overlap.

part of pages

// The most spans in a batch.
pub const batch_size = 16

// Prepares for `pop_disposable` on each of these groups.
pub fn Pages.prefetch_queues(self, groups: [u32]) { @disposable.prefetch(groups, @entries) }

// Prepares for freeing pages.
pub fn Pages.prefetch_pages(edit self, spans: [Span]) { @prefetch_chains(@gather_links(spans)) }

// Prepares for ending the holds in a batch of a process's blocks, from this one on.
fn Pages.prefetch_holds(edit self, first_block: u32) {
  var spans = [Span {}; batch_size], size = 0, next: u32? = first_block
  while size < batch_size and next is some(block) {
    spans[size] = @entries.entries(block)
    size += 1
    next = @entries.next_block(block)
  }

  count = @gather_links(spans[..size])

  // A share's entry leads to its page's chain by way of the page's block and word. Those entries
  // are moved to the front, so that the passes over them have no branch to mispredict.
  var borrowed = 0
  for at in 0..count {
    @links_ahead.swap(at, borrowed)
    borrowed += Int(@links_ahead[borrowed] >= Link.borrowed(0).encode())
  }

  for word in @links_ahead[..borrowed] { @entries.prefetch_block(@shares[target(word)].page_block) }
  for word in @links_ahead[..borrowed] { @entries.prefetch_word(@shares[target(word)].page()) }
  for at in 0..borrowed {
    word = @entries.word(@shares[target(@links_ahead[at])].page())
    @shares.prefetch(target(word))
    @links_ahead[at] = word
  }

  @prefetch_chains(count)
}

// Puts the words of the linked entries in `links_ahead`, and returns how many there are.
fn Pages.gather_links(edit self, spans: [Span]) -> Size {
  for span in spans { @entries.prefetch_words(span) }

  var count = 0
  for span in spans {
    for entry in @entries.linked(span) {
      word = @entries.word(entry)
      @shares.prefetch(target(word))
      @links_ahead[count] = word
      count += 1
    }
  }

  count
}

// Follows the first few of `links_ahead` to their ends, side by side.
fn Pages.prefetch_chains(edit self, count: Size) {
  var left = count
  while left > 0 {
    var kept = 0
    for at in 0..left {
      word = @links_ahead[at]
      @links_ahead[kept] = target(word)
      kept += Int(word - target(word) == Link.share(0).encode())
    }

    for share in @links_ahead[..kept] { @shares.prefetch(share) }
    for at in 0..kept {
      share = @shares[@links_ahead[at]]
      @entries.prefetch_block(share.entry_block)
      @links_ahead[at] = share.next
    }

    left = kept
  }
}
