part of linear

proof fn totals_are_linear(
  sums: [i128],
  a: [i128],
  b: [i128],
  factor: Int,
  set: [Bool],
  count: Int,
) {
  require sums.size == a.size, b.size == a.size
  require every i in 0..a.size { sums[i] == a[i] + b[i] * factor }
  claim chosen_total(sums, set, count)
    == chosen_total(a, set, count) + chosen_total(b, set, count) * factor

  if count > 0 { totals_are_linear(sums, a, b, factor, set, count - 1) }
}

// A set is above its region's least value by at least the slope of any free choice that it makes
// the costly way.
pub proof fn least_value_is_least(linear: Linear, region: [Choice], set: [Bool]) {
  require linear.slopes.size == region.size, is_inside(set, region)
  claim linear.value(set) >= linear.least_value(region)
  claim every i, slope in linear.slopes {
    if region[i] is :undecided and set[i] == (slope > 0) {
      linear.value(set) >= linear.least_value(region) + max(slope, -slope)
    }
  }

  // This follows by induction on the number of commitments.
  least_total_is_least(linear.slopes, region, set, region.size)
}

proof fn least_total_is_least(slopes: [i128], region: [Choice], set: [Bool], count: Int) {
  require slopes.size == region.size, is_inside(set, region), 0 <= count <= slopes.size

  spec excess = chosen_total(slopes, set, count) - least_total(slopes, region, count)
  claim excess >= 0
  claim every i in 0..count {
    if region[i] is :undecided and set[i] == (slopes[i] > 0) {
      excess >= max(slopes[i], -slopes[i])
    }
  }

  if count > 0 { least_total_is_least(slopes, region, set, count - 1) }
}

pub proof fn mirror_has_same_value(linear: Linear, set: [Bool], a: Int, b: Int) {
  require 0 <= a < set.size, 0 <= b < set.size, linear.slopes.get(a) == linear.slopes.get(b)
  claim linear.value(mirrored(set, a, b)) == linear.value(set)

  // An exchange is two changes, which cancel out.
  total_after_change(linear.slopes, set, a, set[b], linear.slopes.size)
  total_after_change(linear.slopes, set.with_item_at(a, set[b]), b, set[a], linear.slopes.size)
}

proof fn total_after_change(slopes: [i128], set: [Bool], at: Int, is_made: Bool, count: Int) {
  require 0 <= at < set.size, 0 <= count <= slopes.size

  spec change = if at >= count or set[at] == is_made {
    0
  } else if is_made {
    slopes[at]
  } else {
    -slopes[at]
  }

  claim chosen_total(slopes, set.with_item_at(at, is_made), count)
    == chosen_total(slopes, set, count) + change

  if count > 0 { total_after_change(slopes, set, at, is_made, count - 1) }
}

spec fn divides(divisor: Int, number: Int) -> Bool {
  number == 0 or (divisor > 0 and number % divisor == 0)
}

proof fn excess_is_a_multiple(
  slopes: [i128],
  region: [Choice],
  set: [Bool],
  step: Int,
  count: Int,
) {
  require step > 0, slopes.size == region.size, agrees_with(set, region), 0 <= count <= slopes.size
  require every i, slope in slopes {
    if region[i] is :undecided { divides(step, slope) }
  }

  claim (chosen_total(slopes, set, count) - least_total(slopes, region, count)) % step == 0

  if count > 0 { excess_is_a_multiple(slopes, region, set, step, count - 1) }
}
