import random

fn Groups.added(edit self, parent: u32, limit: Size?) -> u32 {
  @add(parent, limit, minimum: 0) else panic("the test left room")
}

test "a batch is charged to the ancestors once, and then used up" {
  var groups = Groups.new(2, root_limit: 100, batch: 8)
  child = groups.added(root, none)
  for used in 1..=8 {
    expect groups.charge(child) is :charged
    expect groups.nodes[root].charged == 8 and groups.usage(root) == used
  }

  expect groups.charge(child) is :charged
  expect groups.nodes[root].charged == 16
}

test "a group gives back all but a batch or two of what it releases" {
  var groups = Groups.new(1, root_limit: 100, batch: 8)
  for _ in 0..100 { expect groups.charge(root) is :charged }
  for _ in 0..100 { groups.uncharge(root) }
  expect 8 <= groups.nodes[root].charged < 16
}

test "only an empty group is removed, and its handle then finds nothing" {
  var groups = Groups.new(3, root_limit: 10, batch: 4)
  parent = groups.added(root, none)
  child = groups.added(parent, none)
  handle = groups.tree.handle(child)
  expect groups.add(root, none, 0) is none
  expect groups.charge(child) is :charged
  expect not groups.can_remove(child)
  groups.uncharge(child)
  expect not groups.can_remove(root)
  expect not groups.can_remove(parent)
  expect groups.can_remove(child)
  groups.remove(child)
  expect groups.nodes[root].charged == 0
  expect groups.added(root, none) == child
  expect groups.tree.find(handle) is none
}

// The tree has groups 1 and 4 under the root, and 2 and 3 under 1.
const paths: List<List<u32>> = [[0], [1, 0], [2, 1, 0], [3, 1, 0], [4, 0]]

type Slot = u32 where it < 5
type Limit = Int where 0 <= it <= 6
type Batch = Int where 1 <= it <= 5
type Step = charge(Slot) | charge_three(Slot) | uncharge(Slot)

// The model is a list with the group of each page in use.
fn pages_within(model: [u32], top: u32) -> Int { model.count(group => paths[group].has(top)) }

test "a charge is refused exactly when pages in use reach a limit" (
  limits: [Limit; 5],
  batch: Batch,
  steps: List<Step>,
) {
  var groups = Groups.new(5, limits[0], batch), model = List<u32>()
  for group in 1..5 { _ = groups.added(paths[group][1], limits[group]) }
  for step in steps {
    match step {
      :charge(group) | :charge_three(group) => for _ in 0..if step is :charge(_) { 1 } else { 3 } {
        if paths[group].first_where(at => pages_within(model, at) == limits[at]) is some(full) {
          expect groups.charge(group) == :full(full)
        } else {
          expect groups.charge(group) is :charged
          model.push(group)
        }
      }
      :uncharge(group) => if model.find(group) is some(at) {
        model.remove(at)
        groups.uncharge(group)
      }
    }

    for group in 0..5 {
      expect groups.usage(u32(group)) == pages_within(model, u32(group))
    }
  }
}

test "a small group's shortage leaves other groups their stocks" {
  var groups = Groups.new(3, root_limit: 100, batch: 8)
  small = groups.added(root, 1)
  other = groups.added(root, none)
  for group in [other, small] { expect groups.charge(group) is :charged }
  expect groups.charge(small) == :full(small)
  expect groups.accounts[other].stock == 7
}

// Does what that many charges of a disposable page would, if they all fit.
fn Groups.fill(edit self, group: u32, pages: Int) {
  @add_stock(group, pages)
  @accounts[group].stock -= u32(pages)
  @stocks = proof_only(@stocks.plus(group, -pages))
  @in_use = proof_only(@in_use.plus(group, pages))
  @adjust_disposable(group, pages)
}

// A group in a model that has only disposable pages.
type Cache { children: List<u32> = [], minimum: Int, pages: Int = 0 }

fn used_in(model: [Cache], top: u32) -> Int {
  model[top].pages + model[top].children.sum(child => used_in(model, child))
}

fn available_from(model: [Cache], top: u32) -> Int {
  model[top].pages + model[top].children.sum(child => {
    min(available_from(model, child), max(used_in(model, child) - model[child].minimum, 0))
  })
}

// Each step moves up to a whole machine's pages, so a short run stands for billions of calls.
test "what a group can spare depends only on what it has now, on the largest machine" (seed: u32) {
  machine = 1 << 30
  var rng = random.new(seed), groups = Groups.new(40, machine, batch: 1 << rng.below(31))
  var model: List<Cache> = [Cache { minimum: 0 }]
  parents = 1 + rng.below(8)
  for _ in 1..40 {
    parent = u32(rng.below(min(model.size, parents)))
    minimum = rng.below(machine) >> rng.below(31)
    model[parent].children.push(groups.add(parent, none, minimum) else panic("there's room"))
    model.push(Cache { minimum })
  }

  for _ in 0..200 {
    group = u32(rng.below(model.size))
    pages = rng.below(groups.tightest(group).headroom + 1)
    groups.fill(group, pages)
    model[group].pages += pages

    top = if rng.chance(0.9) { group } else { u32(rng.below(model.size)) }
    groups.drain(top)
    expect groups.usage(top) == used_in(model, top)
    expect groups.available(top) == available_from(model, top)

    if rng.chance(0.9) {
      freed = replace(edit model[group].pages, 0)
      groups.adjust_disposable(group, -freed)
      groups.uncharge(group, freed)
    }
  }
}
