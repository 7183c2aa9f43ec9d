import random
import ./cut { Cut }
import ./helpers { Shape, World }

const both = [true, true]

fn model_with(objective: Objective, scenario_count: Int = 2) -> Model {
  Model.new(Problem { upfront_costs: [100, 200], scenario_count, objective })
}

expect model_with(:average, 0) fails :no_scenarios
expect model_with(:worst_case, -1) fails :no_scenarios
expect model_with(:weighted_average([1])) fails :wrong_number_of_weights
expect model_with(:weighted_average([0, 0])) fails :all_weights_zero

test "scores follow the objective" {
  (objective, scale, estimate, score) = each(
    (Objective.average, 2, 600 + 7 + 20, 600 + 10 + 25),
    (Objective.weighted_average([3, 1]), 4, 1200 + 21 + 20, 1200 + 30 + 25),
    (Objective.weighted_average([1, 0]), 1, 300 + 7, 300 + 10),
    (Objective.worst_case, 1, 300 + 20, 300 + 25),
  )

  var model = model_with(objective)
  model.record(both, 0, :solved(10, Cut { constant: 10, slopes: [-1, -2] }))
  model.record(both, 1, :solved(25, Cut { constant: 20, slopes: [0, 0] }))
  expect model.scale == scale and model.estimate(both) == estimate
  expect model.reported_score(both) == i128(score)
}

test "a set stays open until every scenario is solved, or one fails" {
  var model = model_with(:average)
  solved = Outcome.solved(1, Cut { constant: 0, slopes: [0, 0] })
  model.record(both, 1, solved)
  expect model.is_open(both) and model.reported_costs(both) is none
  expect model.unsolved_scenarios(both) == [0]
  model.record(both, 0, solved)
  expect not model.is_open(both) and model.reported_costs(both) == some([1, 1])

  model.record([true, false], 1, :failed(none))
  expect not model.is_open([true, false])
}

test "a report has to name a scenario" {
  var model = model_with(:average)
  expect model.record(both, each(-1, 2), :failed(none)) fails :no_such_scenario
}

test "a model can be rewound to any earlier time" (shape: Shape) {
  world = World.new(shape)
  var model = Model.new(world.problem), history = List<Model>(), rng = random.new(shape.seed)
  for _ in 0..30 {
    history.push(model)
    set = world.sets[rng.below(world.sets.size)]
    scenario = Size(rng.below(shape.scenario_count))
    model.record(set, scenario, world.outcome(set, scenario))
    if shape.size > 0 {
      model = model.with_price(rng.below(shape.size), rng.between(-9, 9))
    }
  }

  for earlier in history {
    extents = earlier.scenarios.map(known => known.extent())
    expect model.rewound(earlier.upfront, extents) == earlier
  }
}
