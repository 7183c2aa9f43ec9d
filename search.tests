import random
import ./helpers { Shape, World, is_obeyed }

fn least_by_trying_all(model: Model, sets: [List<Bool>]) -> i128? {
  sets.filter(set => model.is_open(set)).map(set => model.estimate(set)).min()
}

test "the search agrees with trying every set, as reports come in" (shape: Shape) {
  world = World.new(shape)
  var model = Model.new(world.problem)
  for _ in 0..10 {
    least = least_by_trying_all(model, world.sets)
    found = most_promising(model, [], none) else {
      expect least is none
      return
    }

    expect found.score == least and found.score == model.estimate(found.set)
    expect model.is_open(found.set)
    expect most_promising(model, [], found.score) is none
    expect most_promising(model, [], found.score + 1)?.score == least

    for scenario in 0..shape.scenario_count {
      model.record(found.set, scenario, world.outcome(found.set, scenario))
    }
  }
}

test "the search agrees with trying every set that obeys some rules" (shape: Shape) {
  world = World.new(shape)
  var model = Model.new(world.problem), rng = random.new(shape.seed)
  var walls = List<Linear>(), sets = copy world.sets
  for round in 0..10 {
    if round % 3 == 0 {
      rule = world.random_rule(edit rng, shape)
      walls.append(rule.walls(model.upfront))
      sets.retain(set => is_obeyed(rule, set, world.problem.upfront_costs))
    }

    best = most_promising(model, walls, none)
    expect best?.score == least_by_trying_all(model, sets)
    found = best else return
    expect sets.has(found.set) and model.is_open(found.set)
    expect found.score == model.estimate(found.set)
    expect most_promising(model, walls, found.score) is none

    for scenario in 0..shape.scenario_count {
      model.record(found.set, scenario, world.outcome(found.set, scenario))
    }
  }
}
