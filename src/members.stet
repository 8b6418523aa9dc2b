// Gives each member its verdict, and ranks them.
import json { Json }
import ./amounts { Extreme }
import ./names { Name }
import ./plan { Plan }
import ./points { Checked, Point, Range, Usage, Worst, is_complete, is_safe }

// In the order that they're ranked. An overload that's known outweighs a gap somewhere else.
pub type Status = failing | incomplete | passing

// An effect's worst high and low along the member. It has none if a force is missing at any of its
// points, since the worst might be there.
pub data EffectRange { effect: Name, range: Range? }
pub EffectRange is Json { writes_null = true }

// A member's line in a summary, which covers all of its points or those with one effect.
// `governing` is the one that uses most of its capacity. There's none if a gap among them makes the
// member incomplete, so that a low share from the others can't be taken for a pass.
pub type Member {
  pub readonly name: Name,
  pub readonly status: Status,
  pub readonly points: Int,
  pub readonly incomplete_points: Int,
  pub readonly governing: Usage?,
  pub readonly effects: List<EffectRange>,
}
  claim if @status == :passing { @incomplete_points == 0 }
  claim if @governing is none { @status == :incomplete }
  claim if @status == :incomplete and @incomplete_points > 0 { @governing is none }

pub Member is Json {
  is_saved = true
  writes_null = true
}

// The verdict on just the points that this line covers. In the whole summary, that's its status.
pub fn Member.own_status(self) -> Status {
  usage = @governing else return :incomplete
  if usage.is_over() { :failing } else { :passing }
}

pub data Assessed { member: Member, points: List<Checked> }
pub Assessed is Json { writes_null = true }

pub fn assess(name: Name, points: [Point], plan: Plan) -> Assessed {
  require not points.is_empty()

  // A member with missing results is never shown as passing, and nor is one that's over capacity.
  claim if result.member.status == :passing {
    every point in points { is_complete(point, plan) and is_safe(point, plan) }
  }

  claim (result.member.incomplete_points == 0) == every point in points { is_complete(point, plan) }
  claim result.points == points.map(point => point.check(plan))
  claim result.member == Member.of(name, result.points)
  claim has_figures_of(result.member, result.points)

  checked = points.map(point => point.check(plan))
  Assessed { member: Member.of(name, checked), points: checked }
}

// The line counts just the points that have this effect, and takes its figures from them.
pub spec fn is_line_for(line: Member, effect: Str, points: [Checked]) -> Bool {
  line.points == points.count(point => point.effect == effect)
    and line.incomplete_points
      == points.count(point => point.effect == effect and point.usage is none)
    and line.effects.size == 1
    and line.effects[0].effect == effect
    and spans(line.effects[0], points)
    and if line.governing is some(most) {
      (any point in points { point.effect == effect and point.usage == most })
        and (every point in points {
          if point.effect == effect {
            if point.usage is some(usage) { not usage.exceeds(most) } else { most.is_over() }
          }
        })
    } else {
      line.incomplete_points > 0
        and every point in points { point.effect != effect or not is_overloaded(point) }
    }
}

// It's the effect's own, unless that would show the member as passing.
pub spec fn has_status_in(line: Member, whole: Member) -> Bool {
  line.status == if line.own_status() == :passing { whole.status } else { line.own_status() }
}

// Returns the member's line for one effect, or none if no point has it.
pub fn Assessed.for_effect(self, effect: Str) -> Member? {
  claim (result is not none) == any point in @points { point.effect == effect }
  claim if result is some(line) {
    line.name == @member.name
      and is_line_for(line, effect, @points)
      and has_status_in(line, @member)
  }

  points = @points.filter(point => point.effect == effect)
  if points.is_empty() { return none }

  // Passing in this effect mustn't hide an overload or a gap in another.
  var line = Member.of(@member.name, points)
  prove every each in line.effects { each.effect == effect }
  prove line.effects.size >= 1
  prove if line.effects.size > 1 { line.effects[0].effect < line.effects[1].effect }
  prove spans(line.effects[0], points)
  if line.status == :passing { line.status = @member.status }
  line
}

// Each figure in the member's line is a figure of the point that it names.
pub spec fn has_figures_of(member: Member, points: [Checked]) -> Bool {
  (if member.governing is some(usage) {
    any point in points {
      point.usage == usage
        and point.effect == usage.effect
        and has_extreme(point, usage.extreme, usage.worst)
    }
  })
    and every each in member.effects {
      if each.range is some(range) {
        (any point in points {
          point.effect == each.effect and has_extreme(point, :high, range.high)
        })
          and any point in points {
            point.effect == each.effect and has_extreme(point, :low, range.low)
          }
      }
    }
}

spec fn has_extreme(point: Checked, extreme: Extreme, worst: Worst) -> Bool {
  point.position == worst.position
    and point.range is some(range)
    and worst == if extreme is :high { range.high } else { range.low }
}

spec fn is_overloaded(point: Checked) -> Bool { point.usage is some(usage) and usage.is_over() }

fn Member.of(name: Name, points: [Checked]) -> Member {
  require not points.is_empty()
  claim result.name == name and result.points == points.size
  claim result.incomplete_points == points.count(point => point.usage is none)
  claim (result.status == :failing) == any point in points { is_overloaded(point) }
  claim (result.status == :passing)
    == every point in points { point.usage is not none and not is_overloaded(point) }
  claim result.governing is none or result.governing == most_used(points)
  claim result.effects == effects_of(points)
  claim result.own_status() == result.status

  incomplete_points = points.count(point => point.usage is none)
  most = most_used(points)
  status: Status = if most is some(usage) and usage.is_over() {
    :failing
  } else if incomplete_points > 0 {
    :incomplete
  } else {
    :passing
  }

  Member {
    name,
    status,
    points: points.size,
    incomplete_points,
    governing: if status == :incomplete { none } else { most },
    effects: effects_of(points),
  }
}

// Of two points that use the same share, the first governs.
fn most_used(points: [Checked]) -> Usage? {
  claim if result is not none {
    any point in points { point.usage == result }
  }

  claim every point in points {
    if point.usage is some(usage) { result is some(most) and not usage.exceeds(most) }
  }

  claim if result is some(most) {
    any at, point in points {
      point.usage == result and every earlier in points[..at] {
        if earlier.usage is some(usage) { most.exceeds(usage) }
      }
    }
  }

  var found: Usage? = none
  for point in points {
    usage = point.usage else continue
    if found is some(most) and not usage.exceeds(most) { continue }
    found = usage
  }

  found
}

// The range is missing just if one of the effect's points has none. Otherwise its high and its low
// are each one of those points' own, and none of them goes further.
spec fn spans(whole: EffectRange, points: [Checked]) -> Bool {
  range = whole.range
    else return any point in points { point.effect == whole.effect and point.range is none }

  (every point in points {
    if point.effect == whole.effect {
      point.range is some(own)
        and range.low.force <= own.low.force
        and own.high.force <= range.high.force
    }
  })
    and (any point in points {
      point.effect == whole.effect and point.range?.high == range.high
    })
    and any point in points {
      point.effect == whole.effect and point.range?.low == range.low
    }
}

fn effects_of(points: [Checked]) -> List<EffectRange> {
  claim every each in result { spans(each, points) }
  claim every point in points {
    any each in result { each.effect == point.effect }
  }

  claim every later in 0..result.size {
    every earlier in 0..later { result[earlier].effect < result[later].effect }
  }

  var ranges = Map<Name, List<Range?>>()
  for at, point in points {
    invariant every done in points[..at] { ranges.has(done.effect) }
    invariant every effect, each in ranges {
      each == points[..at].filter(done => done.effect == effect).map(done => done.range)
    }

    ranges.get_or_insert(point.effect, []).push(point.range)
  }

  ranges
    .map((effect, each) => EffectRange { effect, range: widest(each) })
    .sorted_by(each => each.effect[..])
}

fn widest(ranges: [Range?]) -> Range? {
  require not ranges.is_empty()
  claim (result is none) == ranges.has(none)
  claim if result is some(whole) {
    every each in ranges {
      each is some(range)
        and whole.low.force <= range.low.force
        and range.high.force <= whole.high.force
    }
  }

  claim if result is some(whole) {
    (any each in ranges { each is some(range) and range.high == whole.high })
      and any each in ranges { each is some(range) and range.low == whole.low }
  }

  var whole = try ranges[0]
  for each in ranges {
    range = try each
    if range.high.force > whole.high.force { whole.high = range.high }
    if range.low.force < whole.low.force { whole.low = range.low }
  }

  whole
}

// Members that rank equally stay in the order that they're given.
pub fn ranked(members: [Member]) -> List<Member> {
  claim is_permutation(result, members)
  claim is_ranked(result)
  claim if is_by_name(members) { ties_go_by_name(result) }

  members.sorted_by(
    member => (Int(member.own_status()), member.governing.map(usage => -usage.share) else 0)
  )
}

pub spec fn is_ranked(members: [Member]) -> Bool {
  every later in 0..members.size {
    every earlier in 0..later { may_precede(members[earlier], members[later]) }
  }
}

pub spec fn ties_go_by_name(members: [Member]) -> Bool {
  every later in 0..members.size {
    every earlier in 0..later {
      (a, b) = (members[earlier], members[later])
      if a.own_status() == b.own_status() and a.governing?.share == b.governing?.share {
        a.name < b.name
      }
    }
  }
}

spec fn may_precede(a: Member, b: Member) -> Bool {
  if a.own_status() != b.own_status() {
    return a.own_status() == :failing or b.own_status() == :passing
  }

  if a.governing is some(first) and b.governing is some(second) {
    first.share >= second.share
  } else {
    true
  }
}

pub spec fn is_by_name(members: [Member]) -> Bool {
  every later in 0..members.size {
    every earlier in 0..later { members[earlier].name < members[later].name }
  }
}
