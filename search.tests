import ./helpers { Shape, World }

fn least_by_trying_all(model: Model, sets: [List<Bool>]) -> i128? {
  sets.filter(set => model.is_open(set)).map(set => model.estimate(set)).min()
}

test "the search agrees with trying every set, as reports come in" (shape: Shape) {
  world = World.new(shape)
  var model = Model.new(world.problem)
  for _ in 0..10 {
    least = least_by_trying_all(model, world.sets)
    found = most_promising(model, none) else {
      expect least is none
      return
    }

    expect found.score == least and found.score == model.estimate(found.set)
    expect model.is_open(found.set)
    expect most_promising(model, found.score) is none
    expect most_promising(model, found.score + 1)?.score == least

    for scenario in 0..shape.scenario_count {
      model.record(found.set, scenario, world.outcome(found.set, scenario))
    }
  }
}
