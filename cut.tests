import ./helpers { all_sets, value_of }

expect Cut.from_floats(10.7, [-2.5, 2.9999999, -1e-12]) == Cut { constant: 10, slopes: [-3, 3, 0] }

test "a number that no Int is near makes no cut" {
  bad = each(0.0 / 0.0, F64.infinity(), -F64.infinity(), 1e19, -1e19)
  expect Cut.from_floats(bad, []) is none and Cut.from_floats(0.0, [1.0, bad]) is none
}

test "rounding and a solver's error don't lift a cut above a cost" (hundredths: [i16; 4]) {
  numbers = hundredths.map(number => F64(number) / 100.0)
  cut = Cut.from_floats(numbers[0], numbers[1..]) else panic("the numbers are small")
  for set in all_sets(3) {
    var cost = numbers[0] - 0.24
    for i, is_made in set {
      if is_made { cost += numbers[i + 1] }
    }

    expect F64(value_of(cut, set)) <= cost.round()
  }
}
