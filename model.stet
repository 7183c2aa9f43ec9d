// The problem, and all that's known about its scenarios.
//
// Sets of commitments are compared by their score, which is their overall cost times the model's
// scale. That keeps an average exact.
part lemmas/model

import ./evidence { Evidence, Extent, Outcome, Reason }
import ./linear { Choice, Linear, is_inside, mirrored }

// How the scenarios' follow-up costs become one cost.
pub type Objective =
  | average
  // Each scenario counts in proportion to its weight. One with a weight of 0 still mustn't fail.
  | weighted_average(List<u32>)
  | worst_case

pub data Problem {
  // What each commitment costs if it's made, whichever scenario happens.
  upfront_costs: List<Int>,
  scenario_count: Int,
  objective: Objective,
}

pub type InvalidProblem = no_scenarios | wrong_number_of_weights | all_weights_zero

InvalidProblem is Shown {
  fn text(self) -> Text {
    match self {
      :no_scenarios => "a problem needs at least one scenario"
      :wrong_number_of_weights => "a weighted average needs one weight for each scenario"
      :all_weights_zero => "a weighted average needs a weight that isn't 0"
    }
  }
}

pub data CutId { scenario: Size, position: Size }

pub type Model {
  pub readonly upfront: Linear,

  // This is none if the objective is the worst case.
  pub readonly weights: List<u32>?,
  pub readonly scale: Int,
  pub readonly scenarios: List<Evidence>,

  // How many scenarios have a cost for each set, so that a report needn't look at them all.
  solved_counts: Map<List<Bool>, Int> = Map(),
}
  claim @scenarios.size > 0 and @scale > 0
  claim every known in @scenarios { known.size == @upfront.slopes.size }
  claim if @weights is some(given) {
    given.size == @scenarios.size and @scale == given.sum()
  } else {
    @scale == 1
  }
  claim every set: List<Bool> {
    (@solved_counts.get(set) else 0) == @scenarios.count(known => known.costs.has(set))
  }

pub fn Model.new(problem: Problem) -> Model fails InvalidProblem {
  claim succeeds == problem.is_valid()
  claim if succeeds { result.is_for(problem) }
  claim if succeeds {
    every set: List<Bool> { not result.is_evaluated(set) }
  }

  claim if succeeds {
    every known in result.scenarios {
      every set: List<Bool> {
        every cost: Int { known.admits(set, cost) }
      }
    }
  }

  count = problem.scenario_count
  if count < 1 { fail :no_scenarios }

  weights: List<u32>? = match problem.objective {
    :average => List.filled(count, u32(1))
    :weighted_average(given) => given
    :worst_case => none
  }

  var scale = 1
  if weights is some(given) {
    if given.size != count { fail :wrong_number_of_weights }
    scale = given.sum(weight => Int(weight))
    if scale == 0 { fail :all_weights_zero }
  }

  Model {
    upfront: Linear.total_of(problem.upfront_costs),
    weights,
    scale,
    scenarios: List.filled(count, Evidence.new(problem.upfront_costs.size)),
  }
}

// Returns a model that knows only the failures of some scenarios. Every other set is open there and
// scores 0, so a search of it ends at the first one that it finds.
pub fn Model.of_failures(size: Size, scenarios: [Evidence]) -> Model {
  proved require every known in scenarios { known.size == size }
  claim every set: List<Bool> {
    result.is_unsettled(set) == evidence.survives(set, size, scenarios)
  }

  Model {
    upfront: Linear.flat(size, 0),
    weights: none,
    scale: 1,
    scenarios: [Evidence.of_failures(size, scenarios)],
  }
}

// Returns a model that knows the same, but in which one commitment has another upfront cost.
pub fn Model.with_price(take self, commitment: Int, price: Int) -> Model {
  require 0 <= commitment < @size()
  claim result.upfront == (old @upfront).with_slope(commitment, price)
  claim result.knows_the_same_as(old self)

  @upfront.slopes[commitment] = price
  self
}

// Returns the model as it was when it had these upfront costs, and its scenarios had these extents.
pub fn Model.rewound(self, upfront: Linear, extents: [Extent]) -> Model {
  require upfront.slopes.size == @size()
  claim every earlier: Model {
    if @grew_from(earlier) and earlier.upfront == upfront and earlier.has_extents(extents) {
      result.extends(earlier) and earlier.extends(result)
    }
  }

  scenarios = List.filled_by(@scenarios.size, at => @scenarios[at].rewound(extents[at]))
  solved_counts = count_solved(scenarios)
  Model { upfront, weights: @weights, scale: @scale, scenarios, solved_counts }
}

fn count_solved(scenarios: [Evidence]) -> Map<List<Bool>, Int> {
  claim every set: List<Bool> {
    (result.get(set) else 0) == scenarios.count(known => known.costs.has(set))
  }

  var counts = Map<List<Bool>, Int>()
  for at, known in scenarios {
    invariant every set: List<Bool> {
      (counts.get(set) else 0) == scenarios[..at].count(each => each.costs.has(set))
    }

    spec before = counts
    for solved, _ in known.costs {
      invariant every set: List<Bool> {
        (counts.get(set) else 0)
          == (before.get(set) else 0) + Int(known.costs.has(set) and not _rest.has(set))
      }

      counts.increment(solved)
    }
  }

  counts
}

// The number of commitments.
pub fn Model.size(self) -> Size { @upfront.slopes.size }

pub fn Model.record(edit self, set: [Bool], scenario: Int, outcome: Outcome) fails Reason {
  claim succeeds == (old self).is_consistent_with(set, scenario, outcome)
  claim if fails { identical(self, old self) }
  claim if succeeds { @has_recorded(set, scenario, outcome) }
  claim @extends(old self) and @grew_from(old self)
  claim @adds_only(old self, set, scenario, outcome)
  claim every other: List<Bool> {
    if @is_evaluated(other) { other == set or (old self).is_evaluated(other) }
  }

  claim every other: List<Bool> {
    every costs: List<Int> {
      if succeeds
          and (old self).admits(other, costs)
          and outcome.admits(set, other, costs[scenario]) {
        @admits(other, costs)
      }
    }
  }

  if not (0 <= scenario < @scenarios.size) { fail :no_such_scenario }
  had_cost = @scenarios[scenario].costs.has(set)
  @scenarios[scenario].record(set, outcome)
  if outcome is :solved(_, _) and not had_cost { @solved_counts.increment(set) }
}

// Whether a set has been solved in every scenario.
pub fn Model.is_complete(self, set: [Bool]) -> Bool {
  claim result == @is_evaluated(set)

  @solved_counts.get(set) == @scenarios.size
}

// Whether a set is still worth asking about: it lacks a report, and isn't known to fail.
pub fn Model.is_open(self, set: [Bool]) -> Bool {
  claim if set.size == @size() { result == @is_unsettled(set) }

  not @is_complete(set) and not @scenarios.any(evidence => evidence.rules_out(set))
}

// Returns the scenarios that have no cost for a set.
pub fn Model.unsolved_scenarios(self, set: [Bool]) -> List<Size> {
  claim @lacks_just(set, result)

  var unsolved = List<Size>()
  for scenario, evidence in @scenarios {
    if not evidence.costs.has(set) { unsolved.push(scenario) }
  }

  unsolved
}

// Returns a set's follow-up cost in each scenario, if it has been solved in all of them.
pub fn Model.reported_costs(self, set: [Bool]) -> List<Int>? {
  claim (result is not none) == @is_evaluated(set)
  claim if result is some(found) { found == @known_costs(set) }

  var costs = List<Int>()
  for evidence in @scenarios { costs.push(try evidence.costs.get(set)) }
  costs
}

// Returns a set's score, if it has been solved in every scenario.
pub fn Model.reported_score(self, set: [Bool]) -> i128? {
  claim (result is not none) == @is_evaluated(set)
  claim if result is some(score) { score == @exact_score(set, @known_costs(set)) }

  costs = try @reported_costs(set)
  @score(set, costs.map(cost => i128(cost)))
}

// Returns the least score that the cuts allow a set.
pub fn Model.estimate(self, set: [Bool]) -> i128 {
  claim result == @least_score(set)

  @score(set, @scenarios.map(evidence => evidence.estimate(set)))
}

fn Model.score(self, set: [Bool], costs: [i128]) -> i128 {
  require costs.size == @scenarios.size
  claim result == @exact_score(set, costs)

  @upfront.at(set) * @scale + @follow_up_score(costs)
}

fn Model.follow_up_score(self, costs: [i128]) -> i128 {
  require costs.size == @scenarios.size
  claim result == combined(@weights, costs, costs.size)

  var total = i128(0)
  for scenario, cost in costs {
    total = match @weights {
      some(weights) => total + cost * weights[scenario]
      none => if scenario == 0 { cost } else { max(total, cost) }
    }
  }

  total
}

// Combines one cut from each scenario, given by its position, into a function that's at most every
// set's estimate. For the worst case, only one scenario's cut counts.
pub fn Model.underestimate(self, cuts: [Size], worst_scenario: Size) -> Linear {
  claim result.slopes.size == @size()
  claim every set: List<Bool> { result.value(set) <= @least_score(set) }

  var total = Linear.flat(@size(), 0)
  total.add_scaled(@upfront, @scale)
  if @weights is some(weights) {
    for scenario, evidence in @scenarios {
      invariant every set: List<Bool> {
        total.value(set)
          <= @upfront.value(set) * @scale + combined(@weights, @least_costs(set), scenario)
      }

      total.add_scaled(evidence.cuts[cuts[scenario]], weights[scenario])
    }
  } else {
    total.add_scaled(@scenarios[worst_scenario].cuts[cuts[worst_scenario]], 1)
  }

  total
}

// Whether neither the upfront costs nor any cut tells two commitments apart.
pub fn Model.are_twins(self, a: Size, b: Size) -> Bool {
  claim result == @treats_alike(a, b)

  @upfront.slopes[a] == @upfront.slopes[b] and @scenarios.all(evidence => evidence.are_twins(a, b))
}

pub fn Model.has_report_in(self, region: [Choice]) -> Bool {
  claim every set: List<Bool> {
    if is_inside(set, region) and @is_reported(set) { result }
  }

  @scenarios.any(evidence => evidence.has_report_in(region))
}

// The terms that claims use.

pub spec fn Problem.is_valid(self) -> Bool {
  @scenario_count >= 1
    and if @objective is :weighted_average(weights) {
      weights.size == @scenario_count and any weight in weights { weight > 0 }
    } else {
      true
    }
}

pub spec fn Model.is_for(self, problem: Problem) -> Bool {
  @upfront.slopes == problem.upfront_costs and @is_for_repriced(problem)
}

// Whether this is the model of a problem, except perhaps for its prices.
pub spec fn Model.is_for_repriced(self, problem: Problem) -> Bool {
  @upfront.constant == 0
    and @upfront.slopes.size == problem.upfront_costs.size
    and @scenarios.size == problem.scenario_count
    and match problem.objective {
      :average => @weights is some(weights) and every weight in weights { weight == 1 }
      :weighted_average(given) => @weights == given
      :worst_case => @weights is none
    }
}

// The score of a set that has these follow-up costs.
pub spec fn Model.exact_score(self, set: [Bool], costs: [Int]) -> Int {
  @upfront.value(set) * @scale + combined(@weights, costs, costs.size)
}

// The weighted sum of the first few costs, or with no weights, the greatest of them.
spec fn combined(weights: List<u32>?, costs: [Int], count: Int) -> Int {
  claim if weights is none and count <= costs.size {
    every i in 0..count { costs[i] <= result }
  }

  claim if weights is none and 0 < count <= costs.size {
    any i in 0..count { costs[i] == result }
  }

  claim if weights is some(given) and 0 <= count <= costs.size and given.size == costs.size {
    result == range_list(0, count).sum(i => costs[i] * given[i])
  }

  if count <= 0 or count > costs.size { return 0 }
  (rest, last) = (combined(weights, costs, count - 1), costs[count - 1])
  if weights is some(given) { return rest + last * (given.get(count - 1) else 0) }
  if count == 1 { last } else { max(rest, last) }
}

pub spec fn Model.least_costs(self, set: [Bool]) -> [Int] {
  @scenarios.map(known => known.least_cost(set))
}

pub spec fn Model.least_score(self, set: [Bool]) -> Int {
  opaque
  @exact_score(set, @least_costs(set))
}

// This is only meaningful for an evaluated set.
pub spec fn Model.known_costs(self, set: [Bool]) -> [Int] {
  @scenarios.map(known => known.costs.get(set) else 0)
}

// The least that a set could score: its real score if that's known, and otherwise its estimate.
pub spec fn Model.best_case(self, set: [Bool]) -> Int {
  if @is_evaluated(set) { @exact_score(set, @known_costs(set)) } else { @least_score(set) }
}

// What that would be if the upfront costs were these.
pub spec fn Model.best_case_at(self, set: [Bool], upfront: Linear) -> Int {
  @best_case(set) + (upfront.value(set) - @upfront.value(set)) * @scale
}

pub spec fn Model.is_evaluated(self, set: [Bool]) -> Bool {
  every known in @scenarios { known.costs.has(set) }
}

pub spec fn Model.may_work(self, set: [Bool]) -> Bool {
  set.size == @upfront.slopes.size and every known in @scenarios { not known.is_known_to_fail(set) }
}

pub spec fn Model.is_unsettled(self, set: [Bool]) -> Bool {
  @may_work(set) and not @is_evaluated(set)
}

// Whether these are the scenarios that have no cost for a set, in order and each once.
pub spec fn Model.lacks_just(self, set: [Bool], listed: [Size]) -> Bool {
  (every scenario in listed { scenario < @scenarios.size })
    and (every scenario, known in @scenarios { listed.has(scenario) == not known.costs.has(set) })
    and every j in 0..listed.size {
      every i in 0..j { listed[i] < listed[j] }
    }
}

pub spec fn Model.is_reported(self, set: [Bool]) -> Bool {
  any known in @scenarios { known.costs.has(set) or known.failures.has(set) }
}

pub spec fn Model.is_consistent_with(self, set: [Bool], scenario: Int, outcome: Outcome) -> Bool {
  0 <= scenario < @scenarios.size and @scenarios[scenario].is_consistent_with(set, outcome)
}

pub spec fn Model.has_recorded(self, set: [Bool], scenario: Int, outcome: Outcome) -> Bool {
  opaque
  0 <= scenario < @scenarios.size and @scenarios[scenario].has_recorded(set, outcome)
}

// Whether a set could have these follow-up costs, for all that's been reported.
pub spec fn Model.admits(self, set: [Bool], costs: [Int]) -> Bool {
  set.size == @upfront.slopes.size
    and costs.size == @scenarios.size
    and every scenario, known in @scenarios { known.admits(set, costs[scenario]) }
}

// Whether the problem is the same, and everything that was known earlier is still known.
pub spec fn Model.extends(self, earlier: Model) -> Bool {
  @upfront == earlier.upfront and @remembers(earlier)
}

// Whether that's so, except perhaps for the prices.
pub spec fn Model.remembers(self, earlier: Model) -> Bool {
  @upfront.slopes.size == earlier.upfront.slopes.size
    and @upfront.constant == earlier.upfront.constant
    and @weights == earlier.weights
    and @scale == earlier.scale
    and @scenarios.size == earlier.scenarios.size
    and every scenario, known in @scenarios { known.extends(earlier.scenarios[scenario]) }
}

// Whether what was known earlier also comes first, in the same order.
pub spec fn Model.grew_from(self, earlier: Model) -> Bool {
  @remembers(earlier)
    and every scenario, known in @scenarios { known.grew_from(earlier.scenarios[scenario]) }
}

// Whether two models differ in nothing but their prices.
pub spec fn Model.knows_the_same_as(self, other: Model) -> Bool {
  @upfront.slopes.size == other.upfront.slopes.size
    and @upfront.constant == other.upfront.constant
    and @weights == other.weights
    and @scale == other.scale
    and identical(@scenarios, other.scenarios)
}

pub spec fn Model.has_extents(self, extents: [Extent]) -> Bool {
  extents.size == @scenarios.size
    and every scenario, known in @scenarios { known.has_extent(extents[scenario]) }
}

// Whether nothing has been learned but what an outcome says, and that only of its own scenario.
pub spec fn Model.adds_only(
  self,
  earlier: Model,
  set: [Bool],
  scenario: Int,
  outcome: Outcome,
) -> Bool {
  @scenarios.size == earlier.scenarios.size and every at, known in @scenarios {
    if at == scenario {
      known.adds_only(earlier.scenarios[at], set, outcome)
    } else {
      identical(known, earlier.scenarios[at])
    }
  }
}

pub spec fn Model.treats_alike(self, a: Int, b: Int) -> Bool {
  @upfront.slopes.get(a) == @upfront.slopes.get(b)
    and every known in @scenarios { known.treats_alike(a, b) }
}
