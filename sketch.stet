// Finds the cuts and the walls that matter at a fractional point. A Sketch is a copy of a model's
// cuts in floats.
import ./linear { Choice, Linear }
import ./model { CutId, Model }
import ./relaxation { Plane, tolerance }

data FailureCut { id: CutId, plane: Plane, steepness: F64 }

pub type Sketch { scenarios: List<List<Plane>>, failure_cuts: List<FailureCut> }

// The position of each scenario's highest cut, and the scenario in which that's highest.
pub data Highest { cuts: List<Size>, worst_scenario: Size }

fn plane_of(linear: Linear) -> Plane {
  Plane { constant: F64(linear.constant), slopes: linear.slopes.map(slope => F64(slope)) }
}

// Returns a function's plane within a region, measured from an origin. That and the decided slopes
// are taken out before rounding, so that a huge one doesn't swamp the slopes that are left.
pub fn plane_in(region: [Choice], linear: Linear, origin: i128 = 0) -> Plane {
  var constant = linear.constant - origin, slopes = List.filled(region.size, 0.0)
  for i, slope in linear.slopes {
    match region[i] {
      :no => {}
      :yes => constant += slope
      :undecided => slopes[i] = F64(slope)
    }
  }

  Plane { constant: F64(constant), slopes }
}

pub fn Sketch.new(model: Model) -> Sketch {
  var failure_cuts = List<FailureCut>()
  for scenario, evidence in model.scenarios {
    for position, cut in evidence.failure_cuts {
      plane = plane_of(cut)
      failure_cuts.push(FailureCut {
        id: CutId { scenario, position },
        steepness: plane.steepness(),
        plane,
      })
    }
  }

  scenarios = model.scenarios.map(evidence => evidence.cuts.map(cut => plane_of(cut)))
  Sketch { scenarios, failure_cuts }
}

pub fn Sketch.highest_cuts(self, point: [F64]) -> Highest {
  var highest = Highest { cuts: [], worst_scenario: 0 }, worst_value = -F64.infinity()
  for scenario, planes in @scenarios {
    position = planes.find_max_by(plane => plane.at(point)) else panic("a scenario has a cut")
    highest.cuts.push(position)
    value = planes[position].at(point)
    if value > worst_value { (highest.worst_scenario, worst_value) = (scenario, value) }
  }

  highest
}

// Returns the failure cut that a point is furthest beyond, if it's beyond any.
pub fn Sketch.most_violated_failure_cut(self, point: [F64]) -> CutId? {
  cut = try @failure_cuts.max_by(each => each.violation(point))
  if cut.violation(point) > 0.0 { cut.id } else { none }
}

// How far a point is beyond this cut, or 0 if that may be only rounding. A whole coordinate has no
// rounding error, however steep the cut is there.
fn FailureCut.violation(self, point: [F64]) -> F64 {
  value = @plane.at(point)
  if value <= 0.0 { return 0.0 }
  for i, slope in @plane.slopes {
    if point[i] != point[i].round() and value <= tolerance * slope.abs() { return 0.0 }
  }

  value / @steepness
}

// Returns the position of the wall that a point in a region is furthest beyond, if it's beyond any.
//
// This is apart from most_violated_failure_cut. Each scenario may have many of those cuts, and they
// don't change during a search, so they're turned into floats once. The walls come and go with each
// split, and a rule's amounts may be huge. So here whole coordinates are added up exactly, so that
// a huge slope doesn't hide the small ones, and only the undecided slopes count as steepness.
pub fn most_violated_wall(walls: [Linear], region: [Choice], point: [F64]) -> Size? {
  claim if result is some(at) { at < walls.size }

  if walls.is_empty() { return none }
  var made = List<Size>(), fractions = List<Size>()
  for i, value in point {
    if value == 1.0 { made.push(i) } else if value != 0.0 { fractions.push(i) }
  }

  var found: Size? = none, furthest = 0.0
  for at, wall in walls {
    var value = F64(wall.constant + made.sum(i => wall.slopes[i])), rounding = 0.0
    for i in fractions {
      if wall.slopes[i] == 0 { continue }
      slope = F64(wall.slopes[i])
      value += slope * point[i]
      rounding = max(rounding, tolerance * slope.abs())
    }

    if value <= rounding { continue }
    distance = value / plane_in(region, wall).steepness()
    if distance > furthest { (found, furthest) = (at, distance) }
  }

  found
}
