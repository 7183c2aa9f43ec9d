import random
import ./callers { Questions, recommended }
import ./helpers { Shape, World, is_obeyed, solved }

fn planner_for(upfront_costs: [Int], objective: Objective = :average) -> Planner {
  Planner.new(Problem { upfront_costs, scenario_count: 2, objective })
}

test "insurance pays in the worst case, but not on average" {
  (objective, is_bought, cost) =
    each((Objective.average, false, 50), (Objective.worst_case, true, 60))
  var planner = planner_for([60], objective)
  while planner.propose().proposal is some(proposal) {
    loss = if proposal.commitments[0] { 0 } else { 100 }
    planner.report(proposal.commitments, 0, solved(0, 0, [0]))
    planner.report(proposal.commitments, 1, solved(loss, 100, [-100]))
  }

  best = recommended(planner)
  expect best.commitments == [is_bought] and best.cost == cost and best.gap == 0
}

test "a partly evaluated set is proposed for its other scenarios, and isn't recommended" {
  var planner = planner_for([5])
  planner.report([false], 0, solved(1, 1, [0]))
  proposal = Proposal { commitments: [false], scenarios: [1] }
  expect planner.propose() == Progress { proposal, best: none }
}

test "a set that fails a scenario of no weight isn't recommended" {
  var planner = planner_for([], :weighted_average([1, 0]))
  planner.report([], 0, solved(1, 1, []))
  planner.report([], 1, :failed(none))
  expect planner.propose() == Progress { proposal: none, best: none }
}

test "with no commitments, the empty set is recommended until a budget rules it out" {
  var planner = planner_for([])
  progress = planner.solve((_, scenario) => solved([10, 15][scenario], [10, 15][scenario], []))
  best = progress.best else panic("the empty set works")
  expect best.commitments.is_empty() and best.cost == 12
  expect best.gap == 0 and progress.proposal is none

  planner.add_rule("budget", :budget(-1))
  expect planner.propose() == Progress { proposal: none, best: none }
  expect planner.why_no_set() == :rules_conflict(["budget"])
}

test "a cut is checked against the costs of a set that failed elsewhere" {
  var planner = planner_for([5])
  planner.report([false], 0, solved(1, 0, [0]))
  planner.report([false], 1, :failed(none))
  expect planner.report([true], 0, solved(2, 2, [0])) fails Rejected {
    scenario: 0,
    reason: :cut_exceeds_cost(_),
    ..,
  }

  // Another scenario's costs don't limit it.
  planner.report([true], 1, solved(2, 2, [0]))
}

test "a gap of less than one unit isn't rounded away" {
  var planner = planner_for([0])
  planner.report([false], 0, solved(-1, -1, [0]))
  planner.report([false], 1, solved(-2, -2, [-1]))
  best = recommended(planner)
  expect best.cost == -2 and best.lower_bound == -2 and best.gap == 1
  expect planner.propose().proposal is not none
}

test "of two sets that cost the same, the first to be fully evaluated is kept" {
  var planner = planner_for([0])
  first = each(false, true)
  for is_made in [first, not first] {
    for scenario in 0..2 { planner.report([is_made], scenario, solved(3, 0, [0])) }
  }

  expect recommended(planner).commitments == [first]
}

// Checks a recommendation against the true costs of the sets that were fully evaluated.
fn expect_honest(best: Recommendation, world: World, evaluated: [List<Bool>]) {
  total = world.true_total(best.commitments) else panic("a failing set was recommended")
  least = world.least_total() else panic("some set works")
  expect evaluated.has(best.commitments)
  expect evaluated.filter_map(set => world.true_total(set)).min() == total
  expect world.costs(best.commitments) == best.scenario_costs
  expect best.upfront_cost == world.upfront_cost(best.commitments)
  expect best.cost == total.floor_div(world.total_weight())
  expect best.lower_bound * world.total_weight() <= least
  expect best.gap * world.total_weight() >= total - least
  expect 0 <= best.gap - (best.cost - best.lower_bound) <= 1
}

test "the rules hold after each report, in any order, and the end is optimal" (shape: Shape) {
  world = World.new(shape)
  var planner = Planner.new(world.problem), rng = random.new(shape.seed)
  var reported = Map<List<Bool>, Set<Size>>(), evaluated = List<List<Bool>>()
  var lower_bound = i128.min_value()
  loop {
    progress = planner.propose()
    if progress.best is some(best) {
      expect_honest(best, world, evaluated)
      expect best.lower_bound >= lower_bound
      expect (best.gap == 0) == (progress.proposal is none)
      lower_bound = best.lower_bound
    } else {
      expect evaluated.all(set => world.costs(set) is none)
    }

    proposal = progress.proposal else {
      expect (progress.best is none) == (world.least_total() is none)
      return
    }

    expect not evaluated.has(proposal.commitments)

    // Some reports weren't asked for, and may repeat an earlier one.
    (set, scenario) = if rng.chance(0.2) {
      (world.sets[rng.below(world.sets.size)], Size(rng.below(shape.scenario_count)))
    } else {
      (proposal.commitments, proposal.scenarios[rng.below(proposal.scenarios.size)])
    }

    planner.report(set, scenario, world.outcome(set, scenario))
    reported.get_or_insert(set, Set()).add(scenario)
    if reported[set].size == shape.scenario_count { evaluated.push_unique(set) }
  }
}

test "solve finds the optimum, and asks nothing twice or after a failure" (shape: Shape) {
  world = World.new(shape)
  var planner = Planner.new(world.problem)
  var questions = Questions.new(), failed = Set<List<Bool>>()
  progress = planner.solve((set, scenario) => {
    expect not failed.has(set)
    questions.expect_new(set, scenario)
    outcome = world.outcome(set, scenario)
    if outcome is :failed(_) { failed.add(set) }
    outcome
  })

  expect progress.proposal is none
  best = progress.best else {
    expect world.least_total() is none
    return
  }

  expect_honest(best, world, world.sets)
}

test "solve finds the best set within each new rule, and asks about no other" (shape: Shape) {
  world = World.new(shape)
  var planner = Planner.new(world.problem), rng = random.new(shape.seed)
  var allowed = copy world.sets, questions = Questions.new()
  for round in 0..6 {
    rule = world.random_rule(edit rng, shape)
    planner.add_rule("{round}", rule)
    allowed.retain(set => is_obeyed(rule, set, world.problem.upfront_costs))
    max_proposals = if rng.chance(0.5) { Size.of(rng.below(4)) } else { none }
    progress = planner.solve(max_proposals: max_proposals, solver: (set, scenario) => {
      expect allowed.has(set)
      questions.expect_new(set, scenario)
      world.outcome(set, scenario)
    })

    least = allowed.filter_map(set => world.true_total(set)).min()
    if progress.best is some(best) {
      expect allowed.has(best.commitments)
      expect least is some(total) and best.lower_bound * world.total_weight() <= total
    }

    if progress.proposal is none {
      expect progress.best.map(best => world.true_total(best.commitments) else panic("it works"))
        == least
    }
  }
}

// Each of three commitments saves 10. The cut only says that no cost is negative.
fn vague_solver(set: [Bool], _scenario: Size) -> Outcome {
  solved(10 * set.count(is_made => not is_made), 0, [0, 0, 0])
}

test "solve stops at the gap that it was given" {
  var planner = planner_for([1, 2, 4])
  progress = planner.solve(vague_solver, max_gap: 9)
  expect progress.best?.gap == 9 and progress.best?.cost == 13
  expect planner.solve(vague_solver).best?.cost == 7
}

test "solve stops after the number of proposals that it was given" {
  var planner = planner_for([1, 2, 4]), calls = 0
  limit = Size(each(0..4))
  progress = planner.solve(max_proposals: limit, solver: (set, scenario) => {
    calls += 1
    vague_solver(set, scenario)
  })

  expect calls == 2 * limit and progress.proposal is not none
}

data SolverDown {}

test "a solver's failure is passed on, and the next call carries on from there" {
  var planner = planner_for([1, 2, 4])
  expect planner.solve((set, scenario) => {
    if scenario == 1 { fail SolverDown {} }
    vague_solver(set, scenario)
  }) fails SolverDown {}

  expect planner.propose().proposal is some(proposal) and proposal.scenarios == [1]
  expect planner.solve(vague_solver).best?.cost == 7
}

test "solve stops at an invalid cut" {
  var planner = planner_for([1])
  expect planner.solve((_, _) => solved(1, 2, [0])) fails Rejected {
    reason: :cut_exceeds_cost(_),
    ..,
  }
}

test "sixty identical capacities don't need a search of their arrangements" {
  // Each unit costs 70 and covers 100 of the demand, and each unit of demand that's left costs 1.
  var planner = planner_for(List.filled(60, 70), :worst_case)
  progress = planner.solve((set, scenario) => {
    demand = [1000, 2950][scenario]
    shortfall = demand - 100 * set.count(is_made => is_made)
    if shortfall <= 0 { return solved(0, 0, List.filled(60, 0)) }
    solved(shortfall, demand, List.filled(60, -100))
  })

  expect progress.best?.cost == 29 * 70 + 50 and progress.proposal is none
}

test "a set that failed doesn't take its mirror image with it" {
  var planner = planner_for([1, 1])
  first = each(false, true)
  for set in [[false, false], [first, not first]] { planner.report(set, 0, :failed(none)) }
  expect planner.propose().proposal?.commitments == some([not first, first])
}

test "the next best of a thousand commitments is found when the cheapest set fails" {
  var planner = planner_for(List.filled_by(1000, i => 1 + (i - 700).abs()))
  planner.report(List.filled(1000, false), 0, :failed(none))
  expect planner.propose().proposal?.commitments == List.filled_by(1000, i => i == 700)
}

test "solve stops where a loop of propose and report would" (shape: Shape, gap: i16, limit: u8?) {
  world = World.new(shape)
  max_proposals = limit.map(given => Size(given % 8))
  var by_hand = Planner.new(world.problem), expected = List<(List<Bool>, Size)>(), rounds = 0
  while by_hand.propose() is Progress { proposal: some(next), best } and rounds != max_proposals {
    if best is some(found) and found.gap <= gap { break }
    rounds += 1
    for scenario in next.scenarios {
      expected.push((next.commitments, scenario))
      outcome = world.outcome(next.commitments, scenario)
      by_hand.report(next.commitments, scenario, outcome)
      if outcome is :failed(_) { break }
    }
  }

  var planner = Planner.new(world.problem), asked = List<(List<Bool>, Size)>()
  progress = planner.solve(max_gap: gap, max_proposals: max_proposals, solver: (set, scenario) => {
    asked.push((set, scenario))
    world.outcome(set, scenario)
  })

  expect asked == expected and progress == by_hand.propose() and planner == by_hand
}

test "solve keeps each answer up to the call that goes wrong" (shape: Shape, good_calls: u8) {
  world = World.new(shape)
  is_down = each(false, true)
  var planner = Planner.new(world.problem), by_hand = Planner.new(world.problem)
  var left = Int(good_calls % 20), has_gone_wrong = false, has_failed = false
  _ = planner.solve((set, scenario) => {
    expect not has_gone_wrong
    if left == 0 {
      has_gone_wrong = true
      if is_down { fail SolverDown {} }
      return solved(0, 1, List.filled(shape.size, 0))
    }

    left -= 1
    by_hand.report(set, scenario, world.outcome(set, scenario))
    world.outcome(set, scenario)
  }) catch _ {
    has_failed = true
  }

  expect has_failed == has_gone_wrong and planner == by_hand
  best = planner.solve((set, scenario) => world.outcome(set, scenario)).best
  expect best.map(found => world.true_total(found.commitments) else panic("it works"))
    == world.least_total()
}

test "a solver that works in floats finds the cheapest way to cover a demand" (seed: u64) {
  // Capacities are in hundredths, so no set fails by as much as a unit.
  var rng = random.new(seed)
  capacities = List.filled_by(14, _ => rng.between(1, 20))
  fees = capacities.map(capacity => 10 * capacity + rng.below(30))
  demand = min(capacities.sum() / 2, 99)

  // This is the least fee for each amount, from the capacities that have been looked at.
  var least = List.filled_by(demand + 1, amount => if amount == 0 { 0 } else { fees.sum() })
  for i, capacity in capacities {
    for amount in reverse 1..=demand {
      least[amount] = min(least[amount], least[max(amount - capacity, 0)] + fees[i])
    }
  }

  var planner = planner_for(fees), failures = 0
  progress = planner.solve((set, _) => {
    covered = List.filled_by(14, i => if set[i] { capacities[i] } else { 0 }).sum()
    if covered >= demand { return solved(0, 0, List.filled(14, 0)) }
    failures += 1
    :failed(
      Cut.failure_from_floats(F64(demand) / 100.0, capacities.map(each => -F64(each) / 100.0))
    )
  })

  expect progress.best?.cost == least[demand] and failures == 1
}

test "a gap of a unit for each number in a cut from floats spares a search of the sets that tie" {
  // Any 20 of 40 identical capacities are best, but rounding puts their cut 10 below their cost.
  var planner = planner_for(List.filled(40, 70), :worst_case)
  progress = planner.solve(max_gap: 41, max_proposals: 10, solver: (set, _) => {
    shortfall = 2040.0 - 100.5 * F64(set.count(is_made => is_made))
    if shortfall <= 0.0 { return solved(0, 0, List.filled(40, 0)) }
    cost = shortfall.round().to_int() else panic("it's small")
    :solved(cost, Cut.from_floats(2040.0, List.filled(40, -100.5)) else panic("they're small"))
  })

  expect progress.best?.cost == 20 * 70 + 30 and progress.best?.gap == 10
}
