// The fixed-point numbers. Applying a factor is the only step that rounds a force.
import json { Json }

// These limits are far above any real bridge in kN and m. Together they keep every total, and its
// ratio to the smallest capacity, inside 64 bits.
pub const max_loads = 200

pub type Amount = Decimal(3)
pub type Force = Amount where -100_000_000 <= it <= 100_000_000
pub type Factor = Decimal(4) where -100 <= it <= 100
pub type Factored = Amount where -10_000_000_000 <= it <= 10_000_000_000
pub type Total = Amount where -2_000_000_000_000 <= it <= 2_000_000_000_000
pub type Capacity = Amount where 0.001 <= it <= 100_000_000

// The distance along a member.
pub type Position = Decimal(3) where 0 <= it <= 100_000_000

// The units of a Factor that make 1.
pub const factor_scale = 10_000

pub type Extreme = high | low
pub Extreme is Json

// How bad an amount is for this extreme: more is worse, and a negative one relieves it.
pub fn Extreme.severity(self, amount: Total) -> Int {
  claim result == toward(self, amount.units)

  match self {
    :high => amount.units
    :low => -amount.units
  }
}

// What the claims say in place of `severity`, for a number of any size.
pub spec fn toward(extreme: Extreme, units: Int) -> Int {
  if extreme is :high { units } else { -units }
}

// Rounds toward the extreme that's sought, so that rounding can never flatter a member.
pub fn factored(force: Force, factor: Factor, extreme: Extreme) -> Factored {
  claim is_rounded_toward(extreme, result.units, force.units * factor.units)

  exact = force.units * factor.units
  Amount.units(match extreme {
    :high => exact.ceil_div(factor_scale)
    :low => exact.floor_div(factor_scale)
  })
}

// The amount is no better than the exact product, and less than 0.001 worse.
pub spec fn is_rounded_toward(extreme: Extreme, units: Int, exact: Int) -> Bool {
  0 <= toward(extreme, units * 10_000 - exact) < 10_000
}

// A severity in ten-millionths, as it counts once it's rounded to thousandths.
pub spec fn rounded(exact: Int) -> Int { exact.ceil_div(10_000) }

// The search calls this for every load. `ceil_div` branches on the sign, which a processor can't
// predict, and so is much slower there.
pub fn round_severity(exact: Int) -> Int {
  claim result == rounded(exact)

  exact / factor_scale + if exact % factor_scale > 0 { 1 } else { 0 }
}

expect factored(100, 1.35, :high) == 135 and factored(100, 1.35, :low) == 135
expect factored(0.001, 1.35, :high) == 0.002 and factored(0.001, 1.35, :low) == 0.001
expect factored(0.001, -1.35, :high) == -0.001 and factored(0.001, -1.35, :low) == -0.002
expect factored(-100_000_000, 100, :low) == -10_000_000_000
