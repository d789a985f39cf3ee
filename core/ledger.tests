import random

type Written { process: u32?, place: Place, serial: Int, word: u32 }

fn Ledger.words_of(self, process: u32) -> List<u32> {
  var words = List<u32>(), next = @first_block(process)
  while next is some(block) {
    for place in @entries(block) { words.push(@word(place)) }
    next = @next_block(block)
  }

  words
}

fn Ledger.compare(self, model: [Written]) {
  for entry in model {
    expect @find(entry.place.block, entry.serial) == entry.place
    expect @word(entry.place) == entry.word
  }

  for process in [u32(0), 1, 2] {
    own = model.filter(entry => entry.process == process)
    expect @words_of(process) == own.map(entry => entry.word)
  }
}

// Keeps a ledger full. It removes the newest entry, or with the given chance any. Returns how many
// steps ended in the middle of a compaction.
fn churn(seed: Int, room: Size, steps: Size, survival: F64) -> Int {
  var ledger = Ledger.new(room, processes: 3), model = List<Written>(), rng = random.new(seed)
  var unfinished = 0
  for step in 0..steps {
    if model.size == room {
      gone = model.remove(if rng.chance(survival) { rng.below(room) } else { room - 1 })
      expect ledger.word(gone.place) == gone.word
      ledger.remove_pages(gone.place.span(), group: 0)
      expect ledger.find(gone.place.block, gone.serial) is none
    }

    process = u32(rng.below(3))
    place = ledger.append(process, group: 0, word: u32(step))
    model.push(Written { process, place, serial: ledger.serial(place), word: u32(step) })
    if rng.chance(0.01) {
      ledger.retire(process)
      for edit entry in model {
        if entry.process == process { entry.process = none }
      }
    }

    if ledger.compaction is not none { unfinished += 1 }
    if step % room == 0 { ledger.compare(model) }
  }

  unfinished
}

test "entries keep their words, places and order" (seed: u32, room: u8, survival: u8) {
  set_time_limit(120s)
  _ = churn(seed, Int(room) + 1, steps: 1000, survival: F64(survival) / 255.0)
}

test "entries keep their words, places and order while a compaction is under way" {
  set_time_limit(120s)
  for survival in [0.05, 1.0] { expect churn(1, 1500, 40_000, survival) > 0 }
}

test "there's room for every entry to be alone in its block" {
  set_time_limit(120s)
  var ledger = Ledger.new(entries: 2000, processes: 1), places = Deque<Place>()
  for word in 0..20_000 {
    if places.size == 2000 and places.pop_front() is some(oldest) {
      expect ledger.word(oldest) == word - 2000
      ledger.remove_pages(oldest.span(), group: 0)
    }

    places.push_back(ledger.append(0, group: 0, word: u32(word)))
    ledger.retire(0)
  }
}

test "a page is found until it's removed, whoever holds it, and a marker never is" {
  var ledger = Ledger.new(entries: 2, processes: 1)
  page = ledger.append(0, group: 7, word: 0)
  marker = ledger.append(0, group: 7, word: 0, is_page: false)
  expect ledger.find(marker.block, ledger.serial(marker)) is none
  expect ledger.plain(ledger.entries(page.block)) == page.span()

  ledger.mark_shared(page)
  ledger.unmark_held(page)
  ledger.remove_marker(marker)
  expect ledger.find(page.block, ledger.serial(page)) == page and not ledger.is_plain(page)
}
