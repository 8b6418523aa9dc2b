// Sets the extremes at one point against its capacity.
import json { Json }
import ./amounts { Capacity, Extreme, Force, Position, Total, toward }
import ./envelope { covers }
import ./names { Name }
import ./plan { Plan }

pub data Capacities { positive: Capacity, negative: Capacity }

// All that was uploaded for one effect at one position.
pub data Point {
  position: Position,
  effect: Name,
  capacities: Capacities? = none,
  forces: Map<Name, Force> = Map(),
}

// Nothing stands in for what's missing: a force of zero has to be uploaded as one.
pub spec fn is_complete(point: Point, plan: Plan) -> Bool {
  point.capacities is not none and every load in plan.loads { point.forces.has(load) }
}

pub spec fn are_forces_of(forces: [Force], point: Point, loads: [Name]) -> Bool {
  forces.size == loads.size and every at, load in loads { point.forces.get(load) == forces[at] }
}

// Returns the forces in the order of the plan's loads, or none if any is missing.
pub fn Point.forces_for(self, plan: Plan) -> List<Force>? {
  claim (result is not none) == every load in plan.loads { @forces.has(load) }
  claim if result is some(forces) { are_forces_of(forces, self, plan.loads) }

  var forces = List<Force>()
  for load in plan.loads { forces.push(try @forces.get(load)) }
  forces
}

// An extreme, where it is, and the combination that's responsible for it.
pub data Worst { force: Total, position: Position, combination: Text }
pub data Range { high: Worst, low: Worst }

pub fn Point.range(self, plan: Plan) -> Range? {
  claim (result is not none) == (@forces_for(plan) is not none)
  claim if result is some(range) and @forces_for(plan) is some(forces) {
    is_worst(range.high, plan, forces, :high)
      and is_worst(range.low, plan, forces, :low)
      and range.high.position == @position
      and range.low.position == @position
  }

  claim if result is some(range) and @forces_for(plan) is some(forces) {
    (any named in plan.combinations {
      named.name == range.high.combination and named.worst(forces, :high).force == range.high.force
    })
      and any named in plan.combinations {
        named.name == range.low.combination and named.worst(forces, :low).force == range.low.force
      }
  }

  forces = try @forces_for(plan)
  Range { high: @worst(plan, forces, :high), low: @worst(plan, forces, :low) }
}

spec fn is_worst(worst: Worst, plan: Plan, forces: [Force], extreme: Extreme) -> Bool {
  every combination in plan.combinations { covers(worst.force, combination, forces, extreme) }
}

fn Point.worst(self, plan: Plan, forces: [Force], extreme: Extreme) -> Worst {
  claim is_worst(result, plan, forces, extreme) and result.position == @position
  claim any named in plan.combinations {
    named.name == result.combination and named.worst(forces, extreme).force == result.force
  }

  peak = envelope.governing(plan.combinations, forces, extreme)
  Worst {
    force: peak.force,
    position: @position,
    combination: plan.combinations[peak.combination].name,
  }
}

// 1.000 is all of the capacity.
pub type Share = Decimal(3)

// An extreme, set against the capacity in its direction.
pub data Usage { share: Share, capacity: Capacity, effect: Name, extreme: Extreme, worst: Worst }

pub spec fn demand(usage: Usage) -> Int { toward(usage.extreme, usage.worst.force.units) }

// The share is the force over the capacity, rounded up, so that an overload can't be shown as
// 1.000.
pub spec fn has_true_share(usage: Usage) -> Bool {
  0 <= usage.share.units * usage.capacity.units - 1000 * demand(usage) < usage.capacity.units
}

fn Usage.new(effect: Name, extreme: Extreme, worst: Worst, capacity: Capacity) -> Usage {
  claim has_true_share(result)

  share = Share.units((1000 * extreme.severity(worst.force)).ceil_div(capacity.units))
  Usage { share, capacity, effect, extreme, worst }
}

pub fn Usage.is_over(self) -> Bool {
  claim result == (demand(self) > @capacity.units)

  @extreme.severity(@worst.force) > @capacity.units
}

// Compares the exact ratios, since two that differ can round to the same share.
pub fn Usage.exceeds(self, other: Usage) -> Bool {
  claim result == (demand(self) * other.capacity.units > demand(other) * @capacity.units)

  mine = i128(@extreme.severity(@worst.force)) * other.capacity.units
  mine > i128(other.extreme.severity(other.worst.force)) * @capacity.units
}

// What's known about a point. It has a range if no force is missing, and a usage if nothing is.
pub data Checked { position: Position, effect: Name, range: Range?, usage: Usage? }
pub Checked is Json { writes_null = true }

// The point has all of its results, and no arrangement of any combination's loads, with each one
// rounded, goes past its capacity in either direction.
pub spec fn is_safe(point: Point, plan: Plan) -> Bool {
  point.capacities is some(capacities)
    and point.forces_for(plan) is some(forces)
    and every combination in plan.combinations {
      covers(capacities.positive, combination, forces, :high)
        and covers(-capacities.negative, combination, forces, :low)
    }
}

// Both extremes are within this many thousandths of the capacity in their direction.
spec fn fits(range: Range, capacities: Capacities, thousandths: Int) -> Bool {
  1000 * range.high.force.units <= thousandths * capacities.positive.units
    and -1000 * range.low.force.units <= thousandths * capacities.negative.units
}

// The usage is the range's own high or low, beside the capacity in that direction. It's the one
// that takes more of its capacity, compared exactly, and the high if they take the same.
pub spec fn is_usage_of(usage: Usage, range: Range, capacities: Capacities) -> Bool {
  up = range.high.force.units * capacities.negative.units
  down = -range.low.force.units * capacities.positive.units
  match usage.extreme {
    :high => usage.worst == range.high and usage.capacity == capacities.positive and up >= down
    :low => usage.worst == range.low and usage.capacity == capacities.negative and down > up
  }
}

// A share that's enough for one usage is enough for any that doesn't exceed it.
proof fn enough_for_lesser(lesser: Usage, greater: Usage, thousandths: Int) {
  require not lesser.exceeds(greater),
    1000 * demand(greater) <= thousandths * greater.capacity.units
  claim 1000 * demand(lesser) <= thousandths * lesser.capacity.units
}

pub fn Point.check(self, plan: Plan) -> Checked {
  claim result.position == @position and result.effect == @effect and result.range == @range(plan)
  claim (result.usage is not none) == is_complete(self, plan)
  claim if result.usage is some(usage)
      and result.range is some(range)
      and @capacities is some(capacities) {
    usage.is_over()
      == (range.high.force > capacities.positive or range.low.force < -capacities.negative)
  }

  claim if result.usage is some(usage) {
    usage.effect == @effect
      and has_true_share(usage)
      and result.range is some(range)
      and @capacities is some(capacities)
      and is_usage_of(usage, range, capacities)
  }

  // The share is the least that holds both extremes.
  claim if result.usage is some(usage)
      and result.range is some(range)
      and @capacities is some(capacities) {
    fits(range, capacities, usage.share.units)
      and not fits(range, capacities, usage.share.units - 1)
  }

  claim if result.usage is some(usage) and not usage.is_over() { is_safe(self, plan) }

  var checked = Checked { position: @position, effect: @effect, range: @range(plan), usage: none }
  if checked.range is some(range) and @capacities is some(capacities) {
    high = Usage.new(@effect, :high, range.high, capacities.positive)
    low = Usage.new(@effect, :low, range.low, capacities.negative)
    (greater, lesser) = if low.exceeds(high) { (low, high) } else { (high, low) }
    proof enough_for_lesser(lesser, greater, greater.share.units)
    checked.usage = greater
  }

  checked
}
