// Decides which sets the search may skip, in exact arithmetic.
//
// The search wants sets that meet every constraint. Those also meet any sum of positive multiples
// of the constraints, so it doesn't matter how the multiples were chosen.
import ./linear { Choice, Linear, is_inside, undecided_count }
import ./relaxation { Multiplier }

// An estimate is at most every set's estimated score. A wall is positive only for sets that fail,
// that break a rule, or that are on the other side of a split from the side that's being explored.
pub type Kind = estimate | wall
pub data Constraint { kind: Kind, linear: Linear }

pub spec fn Constraint.is_met_by(self, set: [Bool], ceiling: i128?) -> Bool {
  match @kind {
    :estimate => if ceiling is some(limit) { @linear.value(set) < limit } else { true }
    :wall => @linear.value(set) <= 0
  }
}

pub spec fn meets_all(set: [Bool], constraints: [Constraint], ceiling: i128?) -> Bool {
  every each in constraints { each.is_met_by(set, ceiling) }
}

// Multipliers are scaled to whole numbers that are as large, and so as precise, as these allow. The
// first is only for estimates, since a wall's multiplier is a score for each unit of the wall, and
// can be larger by as much as a score can. The second fits in an i128, with room for rounding.
const largest_factor = 1e18
const largest_total = 1e37

// A correction that adds more than this is no rounding error, and could overflow.
const largest_correction = 1e30

// Returns a function that's at most 0 for every set in the region that clears the walls, and whose
// estimates are below the ceiling. With no ceiling, the estimates rule nothing out.
pub fn combine(
  region: [Choice],
  constraints: [Constraint],
  multipliers: [Multiplier],
  ceiling: i128?,
) -> Linear {
  claim result.slopes.size == region.size
  claim every set: List<Bool> {
    if is_inside(set, region) and meets_all(set, constraints, ceiling) { result.value(set) <= 0 }
  }

  scale = whole_number_scale(constraints, multipliers, ceiling)
  var total = Linear.flat(region.size, 0)
  for multiplier in multipliers {
    constraint = constraints[multiplier.id]
    limit = constraint.limit(ceiling) else continue

    // A wild correction or a weight that isn't finite is bad advice. Leaving it out only makes the
    // result weaker.
    correction = multiplier.correction.abs()
    if correction > 0.0
        and correction * magnitude_of(constraint.linear, limit) > largest_correction {
      continue
    }

    factor = factor_of(multiplier, scale) else continue
    total.add_scaled(constraint.linear, factor)

    // Otherwise a set that ties with a huge ceiling would be out by just 1, which is less than the
    // multipliers' error.
    total.constant -= constraint.linear.round_down(limit, region) * factor
  }

  total
}

// The most that this constraint's function can be for a set that the search wants.
fn Constraint.limit(self, ceiling: i128?) -> i128? {
  match @kind {
    :estimate => (try ceiling) - 1
    :wall => 0
  }
}

fn whole_number_scale(constraints: [Constraint], multipliers: [Multiplier], ceiling: i128?) -> F64 {
  var weights = 0.0, total = 0.0
  for multiplier in multipliers {
    constraint = constraints[multiplier.id]
    limit = constraint.limit(ceiling) else continue
    total += multiplier.weight * magnitude_of(constraint.linear, limit)
    if constraint.kind is :estimate { weights += multiplier.weight }
  }

  1.0 / (weights / largest_factor + total / largest_total)
}

fn magnitude_of(function: Linear, limit: i128) -> F64 {
  F64(limit.abs() + function.constant.abs() + function.slopes.sum(slope => slope.abs()))
}

// Returns a multiplier as a whole number, unless that's negative or out of range.
fn factor_of(multiplier: Multiplier, scale: F64) -> i128? {
  claim if result is some(factor) { factor >= 0 }

  factor = (try to_wide(multiplier.weight * scale)) + (try to_wide(multiplier.correction))
  if factor >= 0 { factor } else { none }
}

// Drops the fraction from a number that may be too large for an Int.
pub fn to_wide(number: F64) -> i128? {
  unit = 1 << 62
  high = try (number / F64(unit)).to_int()
  low = try (number - F64(high) * F64(unit)).to_int()
  i128(high) * unit + low
}

// Shrinks a region, but keeps each of its sets for which a function is at most 0. Returns false if
// there are none.
pub fn narrow(edit region: [Choice], function: Linear) -> Bool {
  spec whole = old region
  claim undecided_count(region) <= undecided_count(whole)
  claim every i in 0..region.size { whole[i] is :undecided or region[i] == whole[i] }
  claim every set: List<Bool> {
    if is_inside(set, whole) and function.value(set) <= 0 { result and is_inside(set, region) }
  } by {
    // Making a free choice the costly way adds its slope to the region's least value.
    linear.least_value_is_least(function, whole, set)
  }

  room = -function.least_in(region)
  if room < 0 { return false }

  for i, slope in function.slopes {
    // A choice is only decided if the other way would take more room than there is.
    invariant every j, its_slope in function.slopes {
      region[j] == whole[j]
        or (j < i
          and whole[j] is :undecided
          and max(its_slope, -its_slope) > room
          and (region[j] is :yes) == (its_slope < 0))
    }

    if region[i] is :undecided and slope.abs() > room { region[i] = linear.choice_of(slope < 0) }
  }

  true
}
