import random
import ./cut { Cut }
import ./helpers { Shape }
import ./model { Problem }
import ./trial { Trial }

fn Frontier.singled_out(self) -> List<Bool>? { (try @lots.peek()).only_set() }

test "the frontier agrees with trying every set, however many steps it gets" (shape: Shape) {
  var trial = Trial.new(shape), rng = random.new(shape.seed)
  var frontier = Frontier.new(trial.model)
  for round in 0..40 {
    if round % 15 == 14 { trial.add_random_rule(edit rng) }
    has_plenty = rng.chance(0.5)
    frontier.steps_left = if has_plenty { 1_000_000 } else { rng.below(10) }
    frontier.advance(trial.model, trial.rules, none)

    best = trial.expect_least(ceiling => frontier.most_promising(trial.model, trial.rules, ceiling))
    if has_plenty { expect frontier.singled_out() == best }
    found = best else return
    trial.report_in_full(found)
  }
}

test "reports that the frontier can't make use of cost it little memory" {
  var rng = random.new(1)
  upfront_costs = List.filled_by(60, _ => rng.between(50, 300))
  shortfall = Cut { constant: 1500, slopes: List.filled_by(60, _ => -rng.between(10, 40)) }
  var model = Model.new(Problem { upfront_costs, scenario_count: 1, objective: :average })
  var frontier = Frontier.new(model), after_trial = 0
  for round in 0..3 * trial_sets {
    set = List.filled_by(60, _ => rng.chance(0.3))
    model.record(set, 0, :failed(shortfall))
    frontier.move_past(set, model, [], none)
    if round == trial_sets { after_trial = frontier.lots.size }
  }

  expect frontier.hits == 0 and frontier.lots.size <= after_trial + 2 * trial_sets + 60
}
