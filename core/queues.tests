import random

type Queued { group: u32, place: Place }

test "pages come off oldest first, whichever have left" (seed: u32, room: u8, pops: u8) {
  set_time_limit(120s)
  pages = Int(room) + 1
  var entries = Ledger.new(pages, processes: 4), queues = Queues.new(pages, groups: 2)
  var model = List<Queued>(), rng = random.new(seed)
  for _ in 0..1000 {
    if model.size == pages {
      gone = model.remove(rng.below(pages))
      entries.remove_pages(gone.place.span(), gone.group)
    }

    process = u32(rng.below(4))
    group = process % 2
    place = entries.append(process, group, word: 0)
    queues.add(group, place, true, edit entries)
    model.push(Queued { group, place })
    if rng.below(1000) >= pops { continue }

    wanted = 1 + rng.below(4)
    span = queues.pop(group, wanted, entries)
    expect 1 <= span.size() <= wanted
    for popped in span {
      oldest = model.find_where(page => page.group == group) else panic("too many came off")
      expect model.remove(oldest).place == popped
    }

    entries.remove_pages(span, group)
  }
}

test "runs that idle groups have left behind make room for others" {
  var entries = Ledger.new(100, processes: 2), queues = Queues.new(pages: 100, groups: 20)
  for group in 0..20 {
    var places = List<Place>()
    for at in 0..100 {
      places.push(entries.append(u32(at % 2), u32(group), word: 0))
      queues.add(u32(group), places[at], true, edit entries)
    }

    expect queues.pop(u32(group), 1, entries) == places[0].span()
    for place in places { entries.remove_pages(place.span(), u32(group)) }
    for process in [u32(0), 1] { entries.retire(process) }
  }
}

// Each run has one entry and the machine stays full, so there's little room left. Most groups
// are idle, and the busy one changes, which leaves its runs behind.
test "sweeping keeps up and keeps the order, while pages come off" (seed: u32) {
  set_time_limit(120s)
  var rng = random.new(seed), model = List<Queued>(), group = u32(0)
  (pages, groups) = (1 + rng.below(600), 1 + rng.below(1 << rng.below(10)))
  (move_chance, pop_chance) = (rng.float().powi(8), rng.float().powi(3))
  var entries = Ledger.new(pages, processes: 1), queues = Queues.new(pages, groups)
  for _ in 0..3000 {
    if model.size == pages {
      at = rng.below(pages)
      gone = model[at]
      if rng.chance(pop_chance) {
        oldest = model.find_where(page => page.group == gone.group) else panic("it has a page")
        span = model.remove(oldest).place.span()
        expect queues.pop(gone.group, 1, entries) == span
        entries.remove_pages(span, gone.group)
      } else {
        entries.remove_pages(model.remove(at).place.span(), gone.group)
      }
    }

    if rng.chance(move_chance) { group = u32(rng.below(groups)) }
    place = entries.append(0, group, word: 0)
    entries.retire(0)
    queues.add(group, place, true, edit entries)
    model.push(Queued { group, place })
  }

  for page in model {
    expect queues.pop(page.group, 1, entries) == page.place.span()
  }
}
