import arbiter { Arbiter, Options }
import ./helpers { fill }

const small = Options { pages: 20, groups: 5, processes: 4, shares: 20, depth: 2 }

test "a page counts only while nobody else holds it" {
  var memory = Arbiter.new(small)
  root = memory.root()
  parent = memory.add_process(root)
  child = memory.add_process(root)
  pages = fill(edit memory, parent, :essential, 5)
  for page in pages[..3] { memory.share_page(child, page) }
  expect memory.score(parent, root) == 2 and memory.score(child, root) == 0

  memory.release_page(child, pages[0])
  memory.release_page(parent, pages[1])
  expect memory.score(parent, root) == 3 and memory.score(child, root) == 1
}

test "a private page counts only for the groups that it's charged within" {
  var memory = Arbiter.new(small)
  outer = memory.add_group(memory.root())
  inner = memory.add_group(outer)
  heir = memory.add_process(inner)
  _ = fill(edit memory, heir, :essential, 1)
  for (group, count) in [(memory.add_group(outer), 2), (memory.add_group(memory.root()), 4)] {
    taker = memory.add_process(group)
    for page in fill(edit memory, taker, :essential, count) { memory.share_page(heir, page) }
    memory.exit(taker)
  }

  expect memory.score(heir, inner) == 1 and memory.score(heir, outer) == 3
  expect memory.score(heir, memory.root()) == 7
}

test "an exempt process has no score, and nor has an outsider" {
  var memory = Arbiter.new(small)
  group = memory.add_group(memory.root())
  exempt = memory.add_process(group, is_exempt: true)
  outsider = memory.add_process(memory.root())
  expect memory.score(exempt, group) is none and memory.score(outsider, group) is none
}

test "groups nest only as deep as the options say" {
  var memory = Arbiter.new(small)
  inner = memory.add_group(memory.add_group(memory.root()))
  expect memory.add_group(inner) fails :too_deep
}
