import ./helpers { all_sets }

fn linear_of(numbers: [Int; 4]) -> Linear {
  Linear { constant: numbers[0], slopes: numbers[1..].map(slope => i128(slope)) }
}

expect linear_of([10, 1, -20, 300]).at([true, true, false]) == -9
expect Linear.total_of([1, -20, 300]).at([true, true, false]) == -19
expect Linear.flat(2, 7).at([true, false]) == 7
expect Linear.flat(0, 7).at([]) == 7

test "adding a multiple adds that multiple of each value" (a: [Int; 4], b: [Int; 4], factor: i32) {
  var total = linear_of(a)
  total.add_scaled(linear_of(b), factor)
  for set in all_sets(3) {
    expect total.at(set) == linear_of(a).at(set) + linear_of(b).at(set) * factor
  }
}

test "a region's least value is that of its best set" (numbers: [Int; 4], region: [Choice; 3]) {
  linear = linear_of(numbers)
  var inside = all_sets(3)
  for i, choice in region {
    inside.retain(set => choice is :undecided or set[i] == (choice is :yes))
  }

  expect inside.map(set => linear.at(set)).min() == linear.least_in(region)
}

test "a region's step divides just its undecided slopes" {
  linear = linear_of([7, 51, -60, 90])
  expect linear.step_in([:undecided, :undecided, :undecided]) == 3
  expect linear.step_in([each(Choice.no, Choice.yes), :undecided, :undecided]) == 30
  expect linear.step_in([:no, :yes, :no]) == 0
}

test "a limit is rounded down to the region's steps" {
  linear = linear_of([7, 51, -60, 90])
  expect linear.round_down(100, [:no, :undecided, :undecided]) == 97
  expect linear.round_down(100, [:yes, :undecided, :undecided]) == 88
  expect linear.round_down(-100, [:yes, :undecided, :undecided]) == -122
}

expect gcd(i128(6) << 100, i128(-4) << 100) == i128(2) << 100

test "tightening rounds the constant up to a multiple of the slopes' common divisor" {
  (constant, rounded) = each((-255, -250), (-250, -250), (0, 0), (1, 10))
  var wall = linear_of([constant, 20, 0, -30])
  wall.tighten()
  expect wall == linear_of([rounded, 20, 0, -30])
}

test "a wall with the lowest Int as an amount isn't tightened" {
  slopes: List<i128> = [i128(Int.min_value()) * each(1, -1), 4]
  var wall = Linear { constant: -3, slopes }
  wall.tighten()
  expect wall.constant == -3
}
