// A copy of a model's cuts in floats, for finding those that matter at a fractional point.
import ./linear { Linear }
import ./model { CutId, Model }
import ./relaxation { Plane, tolerance }

data Wall { id: CutId, plane: Plane, steepness: F64 }

pub type Sketch { scenarios: List<List<Plane>>, walls: List<Wall> }

// The position of each scenario's highest cut, and the scenario in which that's highest.
pub data Highest { cuts: List<Size>, worst_scenario: Size }

// Subtracting an origin before rounding keeps a huge constant from swamping the slopes.
pub fn plane_of(linear: Linear, origin: i128 = 0) -> Plane {
  Plane { constant: F64(linear.constant - origin), slopes: linear.slopes.map(slope => F64(slope)) }
}

pub fn Sketch.new(model: Model) -> Sketch {
  var walls = List<Wall>()
  for scenario, evidence in model.scenarios {
    for position, cut in evidence.failure_cuts {
      plane = plane_of(cut)
      walls.push(Wall { id: CutId { scenario, position }, steepness: plane.steepness(), plane })
    }
  }

  scenarios = model.scenarios.map(evidence => evidence.cuts.map(cut => plane_of(cut)))
  Sketch { scenarios, walls }
}

pub fn Sketch.highest_cuts(self, point: [F64]) -> Highest {
  var highest = Highest { cuts: [], worst_scenario: 0 }, worst_value = -F64.infinity()
  for scenario, planes in @scenarios {
    position = planes.find_max_by(plane => plane.at(point)) else panic("a scenario has a cut")
    highest.cuts.push(position)
    value = planes[position].at(point)
    if value > worst_value { (highest.worst_scenario, worst_value) = (scenario, value) }
  }

  highest
}

// Returns the failure cut that a point is furthest beyond, if it's beyond any.
pub fn Sketch.most_violated_wall(self, point: [F64]) -> CutId? {
  wall = try @walls.max_by(each => each.violation(point))
  if wall.violation(point) > tolerance { wall.id } else { none }
}

fn Wall.violation(self, point: [F64]) -> F64 { @plane.at(point) / @steepness }
