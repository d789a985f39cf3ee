type RosterNumber = u32 where it < 3
type ProcessNumber = u32 where it < 5
type Added { roster: u32, process: u32, share: u32, line: u32 }

// Each step takes a process off a roster if it's on it, and otherwise adds it.
test "rosters agree with a plain list" (steps: List<(RosterNumber, ProcessNumber)>) {
  var rosters = Rosters.new(3, lines: 15), model = List<Added>()
  for step, (roster, process) in steps {
    if model.find_where(added => added.roster == roster and added.process == process) is some(at) {
      rosters.remove(model.remove(at).line)
      expect rosters.find(roster, process) is none
    } else {
      share = u32(step)
      model.push(Added { roster, process, share, line: rosters.add(roster, process, share) })
    }

    for added in model {
      expect rosters.find(added.roster, added.process) == added.share
    }

    listed = model.filter(added => added.roster == roster)
    expect rosters.first(roster) == listed.first()?.share
    for at, added in listed { expect rosters.next(added.line) == listed.get(at + 1)?.share }
  }
}
