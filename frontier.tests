import random
import ./cut { Cut }
import ./helpers { Shape, World, is_obeyed }
import ./model { Problem }

fn Frontier.singled_out(self) -> List<Bool>? { (try @lots.peek()).only_set() }

test "the frontier agrees with trying every set, however many steps it gets" (shape: Shape) {
  world = World.new(shape)
  var model = Model.new(world.problem), rng = random.new(shape.seed)
  var frontier = Frontier.new(model), kept = List<NamedRule>(), sets = copy world.sets
  for round in 0..40 {
    if round % 15 == 14 {
      rule = world.random_rule(edit rng, shape)
      kept.push(NamedRule { name: "{round}", rule, walls: rule.walls(model.upfront) })
      sets.retain(set => is_obeyed(rule, set, world.problem.upfront_costs))
    }

    has_plenty = rng.chance(0.5)
    frontier.steps_left = if has_plenty { 1_000_000 } else { rng.below(10) }
    frontier.advance(model, kept, none)

    best = frontier.most_promising(model, kept, none)
    expect best?.score
      == sets.filter(set => model.is_open(set)).map(set => model.estimate(set)).min()
    if has_plenty { expect frontier.singled_out() == best?.set }
    found = best else return
    expect sets.has(found.set) and model.is_open(found.set)
    expect found.score == model.estimate(found.set)
    expect frontier.most_promising(model, kept, found.score) is none

    for scenario in 0..shape.scenario_count {
      model.record(found.set, scenario, world.outcome(found.set, scenario))
    }
  }
}

test "reports that the frontier can't make use of cost it little memory" {
  var rng = random.new(1)
  upfront_costs = List.filled_by(60, _ => rng.between(50, 300))
  shortfall = Cut { constant: 1500, slopes: List.filled_by(60, _ => -rng.between(10, 40)) }
  var model = Model.new(Problem { upfront_costs, scenario_count: 1, objective: :average })
  var frontier = Frontier.new(model), after_trial = 0
  for round in 0..3 * trial_sets {
    set = List.filled_by(60, _ => rng.chance(0.3))
    model.record(set, 0, :failed(shortfall))
    frontier.move_past(set, model, [], none)
    if round == trial_sets { after_trial = frontier.lots.size }
  }

  expect frontier.hits == 0 and frontier.lots.size <= after_trial + 2 * trial_sets + 60
}
