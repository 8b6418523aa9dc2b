// A revision keeps only each member's line in its summary. Anything more is worked out again from
// its uploads, and has to agree with that line.
import ./gather { Gathered }
import ./members { Assessed, Member }
import ./names { Name }
import ./plan { Plan }

// Works a member out again.
pub fn reassess(found: Gathered, plan: Plan, saved: Member) -> Assessed {
  claim result == members.assess(found.name, found.points, plan) and result.member == saved

  assessed = members.assess(found.name, found.points, plan)
  confirm(saved, assessed.member)
  assessed
}

// Only a bug could make them differ, and then it's better to show nothing than something that
// disagrees with the summary.
pub fn confirm(saved: Member, expected: Member) {
  claim saved == expected

  if saved != expected { panic("a member's uploads no longer give its saved result") }
}

// A revision's lines, to look up by their members' names.
pub type SavedLines { lines: [Member], positions: Map<Name, Int> }
  claim every name, at in @positions { 0 <= at < @lines.size and @lines[at].name == name }
  claim every line in @lines { @positions.has(line.name) }

pub fn SavedLines.new(lines: [Member]) -> SavedLines {
  var positions = Map<Name, Int>()
  positions.reserve(lines.size)
  for at, line in lines { positions.put(line.name, at) }
  SavedLines { lines, positions }
}

pub fn SavedLines.get(self, name: Name) -> read Member? { @lines[try @positions.get(name)] }
