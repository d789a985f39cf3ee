// There are more processes than fit on a chain, so a page may come to have a roster.
const crowd = 14

type Fate = lives | is_killed | lets_go

// Process 0 takes a page and the others share it, and then each meets its fate.
test "a page's living holders are counted, and visited oldest first" (fates: [Fate; crowd]) {
  holders = each(2, longest_chain + 1, crowd)
  var pages = Pages.new(1, shares: crowd, processes: crowd, groups: 1)
  page = pages.find(pages.add(0, 0, :essential)) else panic("the page was just added")
  for process in 1..holders { pages.add_share(u32(process), 0, page) }

  var living = List<u32>()
  for at, fate in fates[..holders] {
    process = u32(at)
    hold = pages.find_hold(process, page) else panic("every process has a hold")
    match fate {
      :lives => living.push(process)
      :is_killed => {
        pages.mark_victim(process)
        pages.withdraw(hold)
      }
      :lets_go => pages.remove_hold(hold)
    }
  }

  var visited = List<u32>(), standing = 0, next = pages.first_living(page)
  while next is some(hold) {
    visited.push(pages.holder(hold))
    standing += Int(pages.stands_for_page(hold))
    next = pages.next_living(hold)
  }

  expect visited == living and pages.count_living(page) == living.size
  expect standing == min(living.size, 1)
}
