import random

const anywhere = [Choice.undecided, Choice.undecided]

fn plane(constant: F64, slopes: [F64]) -> Plane { Plane { constant, slopes } }
fn is_near(a: F64, b: F64) -> Bool { (a - b).abs() < 1e-6 }

test "the lowest point is where two estimates cross, until a choice is decided" {
  var relaxation = Relaxation.new(0, plane(6.0, [-6.0, 1.0]))
  relaxation.add_estimate(1, plane(0.0, [2.0, 1.0]))
  expect relaxation.solve(anywhere).is_feasible
  expect is_near(relaxation.score(), 1.5) and is_near(relaxation.point()[0], 0.75)

  relaxation.drop_loose_planes()
  expect relaxation.solve([:yes, :yes]).is_feasible
  expect is_near(relaxation.score(), 3.0)
}

test "corrections level a sum that's tilted along a fraction" {
  var relaxation = Relaxation.new(0, plane(6.0, [-6.0, 1.0]))
  relaxation.add_estimate(1, plane(0.0, [2.0, 1.0]))
  _ = relaxation.solve(anywhere)

  // 26 and 74 of the estimates add up to this, where 25 and 75 would be level.
  for multiplier in relaxation.corrected_multipliers(plane(156.0, [-8.0, 100.0])) {
    expect is_near(multiplier.weight, [0.25, 0.75][multiplier.id])
    expect is_near(multiplier.correction, [-1.0, 1.0][multiplier.id])
  }
}

test "walls can leave no point" {
  var relaxation = Relaxation.new(0, plane(0.0, [1.0, 2.0]))
  relaxation.add_wall(1, plane(3.0, [-2.0, -2.0]))
  expect relaxation.solve(anywhere).is_feasible
  expect is_near(relaxation.score(), 2.0)
  expect not relaxation.solve([:no, :undecided]).is_feasible
}

const estimate_count = 5

fn random_plane(edit rng: random.Rng) -> Plane {
  constant = F64(rng.between(-5, 5))
  plane(constant, List.filled_by(5, _ => F64(rng.between(-5, 5))))
}

// By duality, a point is the lowest if it meets every plane and its multipliers give the same
// score.
test "the multipliers bear out each answer" (seed: u64, region: [Choice; 5]) {
  var rng = random.new(seed)
  planes = List.filled_by(estimate_count + 3, _ => random_plane(edit rng))
  var relaxation = Relaxation.new(0, planes[0])
  for id in 1..planes.size {
    _ = relaxation.solve([Choice.undecided; 5])
    if id < estimate_count {
      relaxation.add_estimate(id, planes[id])
    } else {
      relaxation.add_wall(id, planes[id])
    }
  }

  answer = relaxation.solve(region)
  var least = math.sum_of(answer.multipliers, each => each.weight * planes[each.id].constant)
  for i, choice in region {
    slope = math.sum_of(answer.multipliers, each => each.weight * planes[each.id].slopes[i])
    if choice is :yes or (choice is :undecided and slope < 0.0) { least += slope }
  }

  on_estimates =
    math.sum_of(answer.multipliers.filter(each => each.id < estimate_count), each => each.weight)
  if not answer.is_feasible {
    expect least > 1e-6 and is_near(on_estimates, 0.0)
    return
  }

  expect is_near(least, relaxation.score()) and is_near(on_estimates, 1.0)
  point = relaxation.point()
  for i, choice in region {
    expect -1e-6 < point[i] < 1.0 + 1e-6
    expect choice is :undecided or is_near(point[i], F64(Int(choice is :yes)))
  }

  for id, each in planes {
    expect each.at(point) < 1e-6 + if id < estimate_count { relaxation.score() } else { 0.0 }
  }
}
