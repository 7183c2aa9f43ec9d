// Large problems that are easy. Each takes a moment, and runs out of time if the planner's work
// grows much faster than the problem.
import random
import ./recourse { Cut, Objective, Outcome, Planner, Problem }

const many_scenarios = 100_000

// Insurance costs 60, and covers a loss of 100 in every other scenario.
fn insurance(objective: Objective) -> Planner {
  Planner.new(Problem { upfront_costs: [60], scenario_count: many_scenarios, objective })
}

fn loss(is_insured: Bool, scenario: Size) -> Outcome {
  damage = 100 * (scenario % 2)
  :solved(if is_insured { 0 } else { damage }, Cut { constant: damage, slopes: [-damage] })
}

test "a hundred thousand scenarios are solved" {
  var planner = insurance(:average)
  best = planner.solve((set, scenario) => loss(set[0], scenario)).best
  expect best?.cost == 50 and best?.gap == 0
}

type Order = forward | backward | outward | inward | shuffled

fn scenarios_in(order: Order) -> List<Size> {
  var scenarios: List<Size> = List.filled_by(many_scenarios, scenario => scenario)
  var rng = random.new(1)
  match order {
    :forward => {}
    :backward => scenarios.reverse()
    :outward => scenarios.sort_by_int(scenario => (scenario - many_scenarios / 2).abs())
    :inward => scenarios.sort_by_int(scenario => -(scenario - many_scenarios / 2).abs())
    :shuffled => rng.shuffle(edit scenarios)
  }

  scenarios
}

test "a report's time doesn't grow with the scenarios, in any order, or if it's repeated" {
  var planner = insurance(:worst_case)
  scenarios = scenarios_in(each(Order.all))
  for _ in 0..2 {
    for scenario in scenarios { planner.report([true], scenario, loss(true, scenario)) }
  }

  expect planner.propose().best?.cost == 60
}

test "a capacity with no real limit doesn't make the search try every other set" {
  // Only the first commitment can meet a demand of 5, and the others are cheap but useless.
  var fees = List.filled_by(40, i => 10 + i), supplies = List.filled(40, 0)
  (fees[0], supplies[0]) = (10_000, -10_000_000_000)
  var planner = Planner.new(Problem { upfront_costs: fees, scenario_count: 1, objective: :average })
  planner.report(List.filled(40, false), 0, :failed(Cut { constant: 5, slopes: supplies }))
  expect planner.propose().proposal?.commitments == List.filled_by(40, i => i == 0)
}
