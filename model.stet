// The problem, and all that's known about its scenarios.
//
// Sets of commitments are compared by their score, which is their overall cost times the model's
// scale. That keeps an average exact.
import ./cut { Cut, widen }
import ./evidence { Evidence, Outcome, Reason }
import ./linear { Choice, Linear }

// How the scenarios' follow-up costs become one cost.
pub type Objective =
  | average
  // Each scenario counts in proportion to its weight. One with a weight of 0 still mustn't fail.
  | weighted_average(List<u32>)
  | worst_case

pub data Problem {
  // What each commitment costs if it's made, whichever scenario happens.
  upfront_costs: List<Int>,
  scenario_count: Int,
  objective: Objective,
}

pub type InvalidProblem = no_scenarios | wrong_number_of_weights | all_weights_zero

InvalidProblem is Shown {
  fn text(self) -> Text {
    match self {
      :no_scenarios => "a problem needs at least one scenario"
      :wrong_number_of_weights => "a weighted average needs one weight for each scenario"
      :all_weights_zero => "a weighted average needs a weight that isn't 0"
    }
  }
}

pub data CutId { scenario: Size, position: Size }

pub type Model {
  pub readonly upfront: Linear,

  // This is none if the objective is the worst case.
  pub readonly weights: List<u32>?,
  pub readonly scale: Int,
  pub readonly scenarios: List<Evidence>,
}

pub fn Model.new(problem: Problem) -> Model fails InvalidProblem {
  count = problem.scenario_count
  if count < 1 { fail :no_scenarios }

  weights: List<u32>? = match problem.objective {
    :average => List.filled(count, u32(1))
    :weighted_average(given) => given
    :worst_case => none
  }

  var scale = 1
  if weights is some(given) {
    if given.size != count { fail :wrong_number_of_weights }
    scale = given.sum(weight => Int(weight))
    if scale == 0 { fail :all_weights_zero }
  }

  Model {
    upfront: widen(Cut { constant: 0, slopes: problem.upfront_costs }),
    weights,
    scale,
    scenarios: List.filled(count, Evidence.new(problem.upfront_costs.size)),
  }
}

// The number of commitments.
pub fn Model.size(self) -> Size { @upfront.slopes.size }

pub fn Model.record(edit self, set: [Bool], scenario: Int, outcome: Outcome) fails Reason {
  if not (0 <= scenario < @scenarios.size) { fail :no_such_scenario }
  @scenarios[scenario].record(set, outcome)
}

// Whether a set is still worth asking about: it lacks a report, and isn't known to fail.
pub fn Model.is_open(self, set: [Bool]) -> Bool {
  @scenarios.any(evidence => not evidence.costs.has(set))
    and not @scenarios.any(evidence => evidence.rules_out(set))
}

// Returns the scenarios that have no cost for a set.
pub fn Model.unsolved_scenarios(self, set: [Bool]) -> List<Size> {
  var unsolved = List<Size>()
  for scenario, evidence in @scenarios {
    if not evidence.costs.has(set) { unsolved.push(scenario) }
  }

  unsolved
}

// Returns a set's follow-up cost in each scenario, if it has been solved in all of them.
pub fn Model.reported_costs(self, set: [Bool]) -> List<Int>? {
  var costs = List<Int>()
  for evidence in @scenarios { costs.push(try evidence.costs.get(set)) }
  costs
}

// Returns a set's score, if it has been solved in every scenario.
pub fn Model.reported_score(self, set: [Bool]) -> i128? {
  costs = try @reported_costs(set)
  @score(set, costs.map(cost => i128(cost)))
}

// Returns the least score that the cuts allow a set.
pub fn Model.estimate(self, set: [Bool]) -> i128 {
  @score(set, @scenarios.map(evidence => evidence.estimate(set)))
}

fn Model.score(self, set: [Bool], costs: [i128]) -> i128 {
  @upfront.at(set) * @scale + @follow_up_score(costs)
}

fn Model.follow_up_score(self, costs: [i128]) -> i128 {
  weights = @weights else return costs.max() else panic("a model has a scenario")

  var total = i128(0)
  for scenario, cost in costs { total += cost * weights[scenario] }
  total
}

// Combines one cut from each scenario, given by its position, into a function that's at most every
// set's estimate. For the worst case, only one scenario's cut counts.
pub fn Model.underestimate(self, cuts: [Size], worst_scenario: Size) -> Linear {
  var total = Linear.flat(@size(), 0)
  total.add_scaled(@upfront, @scale)
  if @weights is some(weights) {
    for scenario, evidence in @scenarios {
      total.add_scaled(evidence.cuts[cuts[scenario]], weights[scenario])
    }
  } else {
    total.add_scaled(@scenarios[worst_scenario].cuts[cuts[worst_scenario]], 1)
  }

  total
}

// Whether neither the upfront costs nor any cut tells two commitments apart.
pub fn Model.are_twins(self, a: Size, b: Size) -> Bool {
  @upfront.slopes[a] == @upfront.slopes[b] and @scenarios.all(evidence => evidence.are_twins(a, b))
}

pub fn Model.has_report_in(self, region: [Choice]) -> Bool {
  @scenarios.any(evidence => evidence.has_report_in(region))
}
