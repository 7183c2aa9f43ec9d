import random
import ./helpers { all_sets, value_of }

expect Cut.from_floats(10.7, [-2.5, 2.9999999, -1e-12]) == Cut { constant: 10, slopes: [-3, 3, 0] }

test "a number that no Int is near makes no cut" {
  bad = each(0.0 / 0.0, F64.infinity(), -F64.infinity(), 1e19, -1e19)
  expect Cut.from_floats(bad, []) is none and Cut.from_floats(0.0, [1.0, bad]) is none
}

test "rounding and a solver's error don't lift a cut above a cost" (hundredths: [i16; 4]) {
  numbers = hundredths.map(number => F64(number) / 100.0)
  cut = Cut.from_floats(numbers[0], numbers[1..]) else panic("the numbers are small")
  for set in all_sets(3) {
    var cost = numbers[0] - 0.24
    for i, is_made in set {
      if is_made { cost += numbers[i + 1] }
    }

    expect F64(value_of(cut, set)) <= cost.round()
  }
}

test "the largest floats that fit in an Int are kept, and the next ones aren't" {
  (lowest, beyond) = (F64(Int.min_value()), F64(1).ldexp(63))
  highest = beyond.nextafter(0.0)
  expected = Cut { constant: Int.min_value(), slopes: [Int.max_value() - 1023] }
  expect Cut.from_floats(lowest, [highest]) == expected
  expect Cut.from_floats(lowest.nextafter(-1e19), []) is none
  expect Cut.from_floats(0.0, [beyond]) is none
}

// Returns a number of any size, which is most often just below a whole one.
fn awkward_number(edit rng: random.Rng, count: Size) -> F64 {
  limit = 1 << rng.below(62)
  shortfall = [0.0, 1e-300, 1e-9, 0.25 / F64(count), 0.26 / F64(count), rng.float()][rng.below(6)]
  F64(rng.between(-limit, limit)) - shortfall
}

test "rounding lifts no set's value by more than a quarter, at any size" (seed: u64, size: u8) {
  var rng = random.new(seed)
  count = 1 + Size(size) * [1, 8][rng.below(2)]
  numbers = List.filled_by(count, _ => awkward_number(edit rng, count))
  cut = Cut.from_floats(numbers[0], numbers[1..]) else panic("the numbers fit")

  // The set that rises most makes just the commitments whose slopes rose.
  var most = 0.0
  for i, whole in [cut.constant] + cut.slopes {
    rise = F64(whole) - numbers[i]
    expect rise >= -1.0
    most += max(rise, 0.0)
  }

  expect most <= 0.25 + 1e-12
}

test "numbers that are all just short of whole ones don't add up to a rise of a unit" {
  count = each(1, 2, 3, 4, 10, 100, 5000)
  for shortfall in [0.2, 0.25, 0.26, 0.5, 1.0] {
    number = 7.0 - shortfall / F64(count)
    cut = Cut.from_floats(number, List.filled(count - 1, number)) else panic("the numbers fit")
    expect F64(value_of(cut, List.filled(count - 1, true))) <= 7.0 * F64(count) - shortfall + 0.25
  }
}

fn ruled_out_by(given: Cut?) -> List<List<Bool>> {
  cut = given else panic("the numbers are finite")
  all_sets(cut.slopes.size).filter(set => value_of(cut, set) > 0)
}

test "a failure's cut still rules out the sets that fail by less than a unit" {
  failing: List<List<Bool>> = [[false, false], [true, false], [false, true]]
  expect ruled_out_by(Cut.failure_from_floats(0.5, [-0.3, -0.4])) == failing
  expect ruled_out_by(Cut.from_floats(0.5, [-0.3, -0.4])).is_empty()
}

test "a huge slope leaves a failure's cut positive for no set, unless it's cut down to the demand" {
  expect ruled_out_by(Cut.failure_from_floats(10.0, [-1e13, -4.0])).is_empty()
  failing: List<List<Bool>> = [[false, false], [false, true]]
  expect ruled_out_by(Cut.failure_from_floats(10.0, [-10.0, -4.0])) == failing
}

test "a failure's cut spares a set that's within the tolerance" {
  expect ruled_out_by(Cut.failure_from_floats(1.0, [-0.999999_5])) == [[false]]
  expect ruled_out_by(Cut.failure_from_floats(1.0, [-0.999998])) == [[false], [true]]
  expect ruled_out_by(Cut.failure_from_floats(1.0, [-0.75], tolerance: 0.25)) == [[false]]
  expect ruled_out_by(Cut.failure_from_floats(0.0, [0.0], tolerance: each(0.0, 1e300))).is_empty()

  // In floats, 0.8 - 0.1 - 0.7 is above 0.
  expect not ruled_out_by(Cut.failure_from_floats(0.8, [-0.1, -0.7], 0.0)).has([true, true])
}

test "a failure's cut rules out a set that fails by more than rounding can take" (seed: u64) {
  // The slopes are whole and the constant is about 2^48, so the set's value is exact.
  var rng = random.new(seed)
  count = each(1, 2, 3, 30)
  tolerance = rng.between(0, 1000)
  margin = (2e-12 * F64(count + 2)).ldexp(48).ceil().to_int() else panic("it's small")
  constant = (1 << 48) + rng.below(1000)
  var slopes = List.filled_by(count, _ => -constant / count + rng.below(1000))
  slopes[0] += tolerance + margin - constant - slopes.sum()

  cut = Cut.failure_from_floats(F64(constant), slopes.map(slope => F64(slope)), F64(tolerance))
    else panic("the numbers are finite")
  expect value_of(cut, List.filled(count, true)) > 0
}

test "a failure's cut needs finite numbers, of any size" {
  bad = each(F64.nan(), F64.infinity(), -F64.infinity())
  expect Cut.failure_from_floats(bad, [1.0]) is none and Cut.failure_from_floats(1.0, [bad]) is none
  expect Cut.failure_from_floats(1.0, [], F64.infinity()) is none

  size = each(F64.max_value(), 1e19, 1e-300, 5e-324)
  expect ruled_out_by(Cut.failure_from_floats(size, [-size], 0.0)) == [[false]]
}

test "a failure's cut rules out just the sets that fail, in any unit" (seed: u64) {
  // The true numbers are whole, and one set meets the demand exactly.
  var rng = random.new(seed)
  limit = 1 << rng.below(33)
  slopes = List.filled_by(6, _ => rng.between(-limit, limit))
  truth = Cut { constant: -slopes.filter(_ => rng.chance(0.5)).sum(), slopes }
  failing = all_sets(6).filter(set => value_of(truth, set) > 0)

  // The solver measures in its own unit, and its errors add up to less than its tolerance.
  unit = F64(10).powi(rng.between(-12, 12))
  numbers =
    ([truth.constant] + slopes).map(whole => (F64(whole) + (rng.float() - 0.5) / 50.0) * unit)
  expect ruled_out_by(Cut.failure_from_floats(numbers[0], numbers[1..], 0.1 * unit)) == failing

  // The cut that's meant for costs may rule out fewer, but not one that works.
  if unit <= 1.0 {
    expect ruled_out_by(Cut.from_floats(numbers[0], numbers[1..])).all(set => failing.has(set))
  }
}
