// Large problems that are easy. Each takes a moment, and runs out of time if the planner's work
// grows much faster than the problem.
import random
import ./helpers { Goal, value_of }
import ./recourse { Cut, Objective, Outcome, Planner, Problem }

const many_scenarios = 100_000

// Insurance costs 60, and covers a loss of 100 in every other scenario.
fn insurance(objective: Objective) -> Planner {
  Planner.new(Problem { upfront_costs: [60], scenario_count: many_scenarios, objective })
}

fn loss(is_insured: Bool, scenario: Size) -> Outcome {
  damage = 100 * (scenario % 2)
  :solved(if is_insured { 0 } else { damage }, Cut { constant: damage, slopes: [-damage] })
}

test "a hundred thousand scenarios are solved" {
  var planner = insurance(:average)
  best = planner.solve((set, scenario) => loss(set[0], scenario)).best
  expect best?.cost == 50 and best?.gap == 0
}

type Order = forward | backward | outward | inward | shuffled

fn scenarios_in(order: Order) -> List<Size> {
  var scenarios: List<Size> = List.filled_by(many_scenarios, scenario => scenario)
  var rng = random.new(1)
  match order {
    :forward => {}
    :backward => scenarios.reverse()
    :outward => scenarios.sort_by_int(scenario => (scenario - many_scenarios / 2).abs())
    :inward => scenarios.sort_by_int(scenario => -(scenario - many_scenarios / 2).abs())
    :shuffled => rng.shuffle(edit scenarios)
  }

  scenarios
}

test "a report's time doesn't grow with the scenarios, in any order, or if it's repeated" {
  var planner = insurance(:worst_case)
  scenarios = scenarios_in(each(Order.all))
  for _ in 0..2 {
    for scenario in scenarios { planner.report([true], scenario, loss(true, scenario)) }
  }

  expect planner.propose().best?.cost == 60
}

test "a capacity with no real limit doesn't make the search try every other set" {
  // Only the first commitment can meet a demand of 5, and the others are cheap but useless.
  var fees = List.filled_by(40, i => 10 + i), supplies = List.filled(40, 0)
  (fees[0], supplies[0]) = (10_000, -10_000_000_000)
  var planner = Planner.new(Problem { upfront_costs: fees, scenario_count: 1, objective: :average })
  planner.report(List.filled(40, false), 0, :failed(Cut { constant: 5, slopes: supplies }))
  expect planner.propose().proposal?.commitments == List.filled_by(40, i => i == 0)
}

// What a huge number may say about a commitment.
type Extreme = forbidden | ruinous_later | penalized_unless_made | unlimited | only_source

// Forty capacities cover three demands. A scenario costs the higher of its two cuts, and fails if
// one of its walls is positive.
data Demand { shortfall: Cut, floor: Cut, walls: List<Cut> }
data Market { fees: List<Int>, demands: List<Demand> }

fn Market.new(seed: u64) -> Market {
  var rng = random.new(seed)
  fees = List.filled_by(40, _ => rng.between(10, 100))
  demands = List.filled_by(3, _ => {
    supplies = List.filled_by(40, _ => -rng.between(10, 100))
    Demand {
      shortfall: Cut { constant: 3000, slopes: supplies.map(supply => 3 * supply) },
      floor: Cut { constant: 0, slopes: List.filled(40, 0) },
      walls: [Cut { constant: 700, slopes: supplies }],
    }
  })

  Market { fees, demands }
}

fn Market.add(edit self, extreme: Extreme, commitment: Size, scenario: Size, huge: Int) {
  edit demand = @demands[scenario]
  match extreme {
    :forbidden => @fees[commitment] = huge
    :ruinous_later =>
      (demand.shortfall.slopes[commitment], demand.floor.slopes[commitment]) = (huge, huge)
    :penalized_unless_made => {
      (demand.shortfall.slopes[commitment], demand.floor.slopes[commitment]) = (-huge, -huge)
      demand.shortfall.constant += huge
      demand.floor.constant += huge
    }
    :unlimited => {
      @fees[commitment] *= 10
      (demand.shortfall.slopes[commitment], demand.walls[0].slopes[commitment]) = (-huge, -huge)
    }
    :only_source => {
      @fees[commitment] *= 100
      demand.walls.push(Cut {
        constant: 5,
        slopes: List.filled_by(40, i => if i == commitment { -huge } else { 0 }),
      })
    }
  }
}

fn Market.least_cost(self, goal: Goal) -> i128 {
  objective: Objective = match goal {
    :average => :average
    :weighted => :weighted_average([1, 30, 1000])
    :worst_case => :worst_case
  }

  var planner = Planner.new(Problem { upfront_costs: @fees, scenario_count: 3, objective })
  progress = planner.solve((set, scenario) => {
    demand = @demands[scenario]
    if demand.walls.first_where(wall => value_of(wall, set) > 0) is some(wall) {
      return :failed(wall)
    }

    is_short = value_of(demand.shortfall, set) > value_of(demand.floor, set)
    cut = if is_short { demand.shortfall } else { demand.floor }
    :solved(Int(value_of(cut, set)), cut)
  })

  progress.best?.cost else panic("some set works")
}

// An extreme, its commitment and scenario, and the power of two that it uses.
type Placed = (Extreme, Size, Size, Int)

fn expect_size_is_no_matter(seed: u64, goal: Goal, extremes: [Placed]) {
  var modest = Market.new(seed), huge = Market.new(seed)
  for (extreme, commitment, scenario, power) in extremes {
    modest.add(extreme, commitment, scenario, 20_000_000)
    huge.add(extreme, commitment, scenario, 1 << power)
  }

  expect huge.least_cost(goal) == modest.least_cost(goal)
}

test "a huge number does as well as one that's just large enough" (
  seed: u64,
  goal: Goal,
  drawn: [Extreme?; 6],
) {
  var extremes = List<Placed>(), rng = random.new(seed)
  for at, given in drawn {
    extreme = given else continue
    extremes.push((extreme, 6 * at + rng.below(6), rng.below(3), rng.between(25, 60)))
  }

  expect_size_is_no_matter(seed, goal, extremes)
}

test "a commitment is decided early if a sliver of it meets a demand" {
  expect_size_is_no_matter(1703, :average, [
    (:penalized_unless_made, 4, 2, 46),
    (:only_source, 26, 0, 35),
    (:only_source, 32, 0, 29),
  ])

  // Here either of two slivers would do, so it costs nothing to rule out just one.
  expect_size_is_no_matter(36529, :weighted, [
    (:unlimited, 5, 2, 36),
    (:unlimited, 12, 2, 35),
    (:penalized_unless_made, 27, 2, 51),
    (:penalized_unless_made, 33, 1, 50),
  ])
}

test "the search doesn't try to make the totals of several different supplies whole" {
  var extremes = List<Placed>(), rng = random.new(1_048_576)
  for at in 0..6 {
    extremes.push((:unlimited, 6 * at + rng.below(6), rng.below(3), rng.between(25, 60)))
  }

  expect_size_is_no_matter(1_048_576, :average, extremes)
}

test "a huge slope doesn't magnify a rounding error" {
  expect_size_is_no_matter(568, :worst_case, [
    (:penalized_unless_made, 9, 0, 50),
    (:penalized_unless_made, 13, 2, 54),
    (:ruinous_later, 31, 0, 51),
  ])
}

test "the search keeps its precision after the best score falls from a huge one" {
  expect_size_is_no_matter(2608, :worst_case, [
    (:penalized_unless_made, 0, 1, 60),
    (:only_source, 8, 1, 25),
    (:penalized_unless_made, 16, 1, 34),
    (:ruinous_later, 23, 2, 48),
    (:penalized_unless_made, 29, 0, 27),
    (:unlimited, 32, 1, 26),
  ])

  // Here it only falls by a few billion, but rounding at that size is already above the tolerance.
  expect_size_is_no_matter(3, :worst_case, [
    (:penalized_unless_made, 4, 1, 32),
    (:ruinous_later, 15, 1, 39),
    (:forbidden, 19, 2, 58),
    (:ruinous_later, 25, 2, 49),
    (:ruinous_later, 33, 2, 49),
  ])
}

test "a rule on some of sixty identical commitments doesn't need a search of their arrangements" {
  var planner = Planner.new(Problem {
    upfront_costs: List.filled(60, 10),
    scenario_count: 1,
    objective: :average,
  })

  planner.add_rule("few", :count(List.filled_by(40, i => i), :at_most(5)))
  progress = planner.solve((set, _) => {
    short = 30 - set.count(is_made => is_made)
    if short <= 0 {
      return :solved(0, Cut { constant: 0, slopes: List.filled(60, 0) })
    }

    :solved(100 * short, Cut { constant: 3000, slopes: List.filled(60, -100) })
  })

  best = progress.best else panic("no set fails")
  expect best.cost == 750 and best.gap == 0
  expect best.commitments[..40].count(is_made => is_made) == 5
  expect best.commitments[40..].all(is_made => is_made)
}
