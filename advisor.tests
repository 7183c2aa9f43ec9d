// Which split wins. The tests in fleets.tests and usual_rules.tests show that the advice is good.
import ./cut { Cut }
import ./model { Problem }
import ./sketch { plane_in }

// An advisor, and a relaxation that has found the cheapest fractions of trucks to meet a demand.
data Scene { advisor: Advisor, relaxation: Relaxation, region: List<Choice> }

fn Scene.new(fees: [Int], tons: [Int], demand: Int, has_wall: Bool = false) -> Scene {
  var model = Model.new(Problem { upfront_costs: fees, scenario_count: 1, objective: :average })
  shortfall = Cut { constant: demand, slopes: tons.map(each => -each) }
  model.record(fees.map(_ => false), 0, :failed(shortfall))

  region = fees.map(_ => Choice.undecided)
  var relaxation = Relaxation.new(0, plane_in(region, model.upfront))
  relaxation.add_wall(1, plane_in(region, model.scenarios[0].failure_cuts[0]))
  expect relaxation.solve(region).is_feasible

  walls = List.filled(Size(Int(has_wall)), Linear.flat(fees.size, 0))
  Scene { advisor: Advisor.new(model, walls), relaxation, region }
}

// Returns the amounts of the measure that's split on.
fn Scene.winner(self) -> List<i128>? {
  (try @advisor.split(@relaxation, @region, 0.0)).nearer.slopes.map(slope => slope.abs())
}

test "a count is split around its fraction, with the nearer side first" {
  (demand, nearer, further) = each((80, 2, 3), (100, 3, 2))
  scene = Scene.new([100, 101, 102, 103], [35, 35, 35, 35], demand)
  split = scene.advisor.split(scene.relaxation, scene.region, 0.0) else panic("it's a fraction")
  booking = List.filled_by(4, i => i < nearer)
  other = List.filled_by(4, i => i < further)
  expect split.nearer.at(booking) <= 0 < split.nearer.at(other)
  expect split.further.at(other) <= 0 < split.further.at(booking)
}

expect Scene.new([100, 101, 102, 103], [35, 35, 35, 35], 70, each(false, true)).winner() is none

test "the count of one load beats the totals of all the trucks" {
  scene = Scene.new([100, 100, 100, 100, 300, 300, 300], [35, 35, 35, 35, 51, 52, 53], 90)
  expect scene.winner() == some([1, 1, 1, 1, 0, 0, 0])
}

test "a commitment beats a contender if it's sure to raise the score more" {
  expect Scene.new([100, 300, 500], [35, 51, 52], 20).winner() is none
}

test "after a dead end, a fallback goes before any contender, until a set is found" {
  fees: List<Int> = [100, 100, 100, 100, 300, 300, 300]
  var scene = Scene.new(fees, [35, 35, 35, 35, 51, 52, 53], 90, has_wall: true)
  expect scene.winner() == some([1, 1, 1, 1, 0, 0, 0])
  scene.advisor.note_dead_end(scene.relaxation.point())
  expect scene.winner() == some([1, 1, 1, 1, 1, 1, 1])
  scene.advisor.forget_dead_ends()
  expect scene.winner() == some([1, 1, 1, 1, 0, 0, 0])
}
