// Compares the planner with a plain one, which keeps only today's prices and lists of the reports
// and rules that it accepted, and tries every set. The reports needn't be true, or even fit the
// problem.
import random
import ./helpers { Shape, World, all_sets, is_obeyed, value_of }
import ./recourse {
  Cut, Diagnosis, Objective, Outcome, Planner, Problem, Progress, Reason, Recommendation, Rule,
  Undercut,
}

data Report { set: List<Bool>, scenario: Int, outcome: Outcome }
data Named { name: Text, rule: Rule }
type Plain { problem: Problem, accepted: List<Report> = [], rules: List<Named> = [] }

fn Report.cost(self) -> Int? {
  if @outcome is :solved(cost, _) { cost } else { none }
}

fn Report.cut(self) -> Cut? {
  match @outcome {
    :solved(_, cut) => cut
    :failed(cut) => cut
  }
}

fn Report.excludes(self, set: [Bool]) -> Bool {
  @outcome is :failed(given) and (@set == set or (given is some(cut) and value_of(cut, set) > 0))
}

// Whether this report says that another on its scenario can't have the cost that it gives.
fn Report.denies(self, other: Report) -> Bool {
  cost = other.cost() else return false
  :solved(own_cost, cut) = @outcome else return @excludes(other.set)
  value_of(cut, other.set) > cost or (@set == other.set and own_cost != cost)
}

fn Plain.reports_on(self, scenario: Int) -> List<Report> {
  @accepted.filter(report => report.scenario == scenario)
}

fn Plain.accepts(self, new: Report) -> Bool {
  size = @problem.upfront_costs.size
  if not (0 <= new.scenario < @problem.scenario_count) or new.set.size != size { return false }
  if new.cut() is some(cut) and cut.slopes.size != size { return false }
  if new.outcome is :failed(some(cut)) and value_of(cut, new.set) <= 0 { return false }
  not new.denies(new)
    and @reports_on(new.scenario).all(other => not other.denies(new) and not new.denies(other))
}

// Whether what a rejection says is so.
fn Plain.bears_out(self, reason: Reason, new: Report) -> Bool {
  size = @problem.upfront_costs.size
  earlier = @reports_on(new.scenario)
  match reason {
    :no_such_scenario => not (0 <= new.scenario < @problem.scenario_count)
    :wrong_number_of_commitments => new.set.size != size
    :wrong_number_of_slopes => new.cut() is some(cut) and cut.slopes.size != size
    :answer_changed => earlier.any(other => other.set == new.set and other.cost() != new.cost())
    :cut_exceeds_cost(excess) => new.outcome is :solved(_, cut)
      and excess.cost < excess.cut_value == value_of(cut, excess.commitments)
      and (earlier + [new]).any(
        each => each.set == excess.commitments and each.cost() == excess.cost
      )
    :earlier_cut_exceeds_cost(excess) => excess.commitments == new.set
      and new.cost() == excess.cost
      and excess.cost < excess.cut_value
      and earlier.any(
        each => each.outcome is :solved(_, cut) and value_of(cut, new.set) == excess.cut_value
      )
    :failure_cut_allows_failed_set =>
      new.outcome is :failed(some(cut)) and value_of(cut, new.set) <= 0
    :failure_cut_excludes_solved_set(set) =>
      new.excludes(set) and @cost(set, new.scenario) is not none
    :earlier_failure_cut_excludes_set =>
      new.cost() is not none and earlier.any(other => other.excludes(new.set))
  }
}

fn Plain.cost(self, set: [Bool], scenario: Int) -> Int? {
  for report in @accepted {
    if report.scenario == scenario and report.set == set { return report.cost() }
  }

  none
}

fn Plain.costs(self, set: [Bool]) -> List<Int>? {
  var costs = List<Int>()
  for scenario in 0..@problem.scenario_count { costs.push(try @cost(set, scenario)) }
  costs
}

fn Plain.broken_rules(self, set: [Bool]) -> List<Text> {
  @rules
    .filter(each => not is_obeyed(each.rule, set, @problem.upfront_costs))
    .map(each => each.name)
}

fn Plain.is_open(self, set: [Bool]) -> Bool {
  @costs(set) is none
    and @broken_rules(set).is_empty()
    and not @accepted.any(report => report.excludes(set))
}

// Whether some set obeys the rules that have these names, and isn't excluded by these reports.
fn Plain.leaves_a_set(self, names: [Text], reports: [Report]) -> Bool {
  all_sets(@problem.upfront_costs.size).any(set => {
    not @broken_rules(set).any(name => names.has(name))
      and not reports.any(report => report.excludes(set))
  })
}

fn Plain.expect_true(self, diagnosis: Diagnosis) {
  names = @rules.map(each => each.name)
  match diagnosis {
    :set_is_left => { expect @leaves_a_set(names, @accepted) }
    :rules_conflict(blamed) => @expect_to_blame(blamed, [])
    :scenarios_fail(blamed) => {
      expect @leaves_a_set(names, [])
      @expect_to_blame(blamed, @accepted)
    }
  }
}

fn Plain.expect_to_blame(self, blamed: [Text], reports: [Report]) {
  expect blamed == @rules.map(each => each.name).filter(name => blamed.has(name))
  expect not @leaves_a_set(blamed, reports)
  for spared in blamed {
    expect @leaves_a_set(blamed.filter(name => name != spared), reports)
  }
}

fn Plain.upfront_cost(self, set: [Bool]) -> i128 {
  value_of(Cut { constant: 0, slopes: @problem.upfront_costs }, set)
}

// Returns a set's overall cost times the total weight, given its follow-up costs.
fn Plain.total(self, set: [Bool], costs: [i128]) -> i128 {
  totals = costs.map(cost => @upfront_cost(set) + cost)
  match @problem.objective {
    :average => totals.sum()
    :weighted_average(weights) => List.filled_by(totals.size, i => totals[i] * weights[i]).sum()
    :worst_case => totals.max() else panic("a problem has a scenario")
  }
}

fn Plain.reported_total(self, set: [Bool]) -> i128? {
  @total(set, (try @costs(set)).map(cost => i128(cost)))
}

fn Plain.estimate(self, set: [Bool]) -> i128 {
  var highest = List.filled(@problem.scenario_count, i128(Int.min_value()))
  for report in @accepted {
    :solved(_, cut) = report.outcome else continue
    highest[report.scenario] = max(highest[report.scenario], value_of(cut, set))
  }

  @total(set, highest)
}

// Returns the least total that a set could have, of those that obey the rules and haven't failed.
fn Plain.least_total(self) -> i128? {
  all_sets(@problem.upfront_costs.size)
    .filter(set => @broken_rules(set).is_empty())
    .filter_map(set => if @is_open(set) { some(@estimate(set)) } else { @reported_total(set) })
    .min()
}

// Runs the two planners side by side.
type Pair {
  planner: Planner,
  plain: Plain,
  total_weight: Int,
  completed: List<List<Bool>> = [],

  // The last lower bound that note_lower_bound saw.
  lower_bound: i128? = none,
}

fn Pair.new(problem: Problem, total_weight: Int) -> Pair {
  Pair { planner: Planner.new(problem), plain: Plain { problem }, total_weight }
}

fn Pair.report(edit self, new: Report) {
  @planner.report(new.set, new.scenario, new.outcome) catch rejected {
    expect not @plain.accepts(new) and @plain.bears_out(rejected.reason, new)
    expect rejected.commitments == new.set and rejected.scenario == new.scenario
    return
  }

  expect @plain.accepts(new)
  @plain.accepted.push(new)
  if @plain.costs(new.set) is not none { @completed.push_unique(new.set) }
}

fn Pair.add_rule(edit self, name: Str, rule: Rule) {
  is_taken = @plain.rules.any(each => each.name == name)
  @planner.add_rule(name, rule) catch reason {
    expect is_taken and reason is :name_taken
    return
  }

  expect not is_taken
  @plain.rules.push(Named { name, rule })
}

fn Pair.note_lower_bound(edit self) {
  best = @planner.propose().best else return
  if @lower_bound is some(last) { expect best.lower_bound >= last }
  @lower_bound = best.lower_bound
}

// The lower bound has to have been noted after each call so far.
fn Pair.change_price(edit self, commitment: Int, price: Int) {
  var repriced = copy @plain
  repriced.problem.upfront_costs[commitment] = price
  before = copy @planner
  if @lower_bound is some(lower_bound)
      and repriced.least_total() is some(total)
      and total < lower_bound * @total_weight {
    expect @planner.change_price(commitment, price) fails :lower_bound_would_fall(undercut)
      and undercut == Undercut { least_cost: total.floor_div(@total_weight), lower_bound }
    expect @planner == before
    return
  }

  @planner.change_price(commitment, price)
  expect (@planner == before) == (price == @plain.problem.upfront_costs[commitment])
  @plain = repriced
}

// Returns the fully evaluated sets that obey the rules today, in the order that they were
// completed.
fn Pair.candidates(self) -> List<List<Bool>> {
  @completed.filter(set => @plain.broken_rules(set).is_empty())
}

fn Pair.propose(self) -> Progress {
  progress = @planner.propose()
  sets = all_sets(@plain.problem.upfront_costs.size)
  lowest = sets.filter(set => @plain.is_open(set)).map(set => @plain.estimate(set)).min()
  cheapest = @candidates().filter_map(set => @plain.reported_total(set)).min()

  expect (progress.proposal is none)
    == (lowest is none or (cheapest is some(total) and lowest is some(low) and low >= total))
  if progress.proposal is some(next) {
    expect @plain.is_open(next.commitments) and @plain.estimate(next.commitments) == lowest
    scenarios = List.filled_by(@plain.problem.scenario_count, scenario => scenario)
    expect next.scenarios == scenarios.filter(each => @plain.cost(next.commitments, each) is none)
  }

  expect progress.best
    == cheapest.map(total => @recommendation(total, min(lowest else total, total)))
  progress
}

fn Pair.recommendation(self, total: i128, bound: i128) -> Recommendation {
  candidates = @candidates()
  set = candidates.first_where(each => @plain.reported_total(each) == total)
    else panic("some set has this total")
  Recommendation {
    commitments: set,
    upfront_cost: @plain.upfront_cost(set),
    scenario_costs: @plain.costs(set) else panic("the set is complete"),
    cost: total.floor_div(@total_weight),
    lower_bound: bound.floor_div(@total_weight),
    gap: -(bound - total).floor_div(@total_weight),
  }
}

// Makes one part of a true report wrong, by a little or by as much as an Int allows.
fn spoil(edit rng: random.Rng, take report: Report) -> Report {
  size = report.set.size
  var cut = report.cut() else Cut { constant: 1, slopes: List.filled(size, 0) }
  var cost = report.cost()
  match rng.below(7) {
    0 => return Report { ..report, scenario: report.scenario + rng.between(-2, 2) }
    1 => return Report { ..report, set: List.filled_by(size + rng.below(2), _ => rng.chance(0.5)) }
    2 => return Report { ..report, outcome: :failed(none) }
    3 => cost = if cost is none { some(cut.constant) } else { none }
    4 => cost = altered(edit rng, cost else 0)
    5 => cut.constant = altered(edit rng, cut.constant)
    else => {
      at = rng.below(size + 1)
      if at == size {
        cut.slopes.push(0)
      } else {
        cut.slopes[at] = altered(edit rng, cut.slopes[at])
      }
    }
  }

  Report { ..report, outcome: if cost is some(given) { :solved(given, cut) } else { :failed(cut) } }
}

fn altered(edit rng: random.Rng, number: Int) -> Int {
  [number - 1, number + 1, -number, Int.min_value(), Int.max_value()][rng.below(5)]
}

// Returns the proposal with this chance, if there is one, and otherwise any set.
fn Pair.draw_set(self, world: World, edit rng: random.Rng, proposal_chance: F64) -> List<Bool> {
  if @propose().proposal is some(next) and rng.chance(proposal_chance) { return next.commitments }
  world.sets[rng.below(world.sets.size)]
}

// Checks each answer that the planner can give, and then reports on a set. It skips each scenario
// with this chance, and a few of the reports are wrong.
fn Pair.play_round(edit self, world: World, edit rng: random.Rng, skip_chance: F64) {
  @plain.expect_true(@planner.why_no_set())
  set = @draw_set(world, edit rng, 0.5)
  expect @planner.broken_rules(set) == @plain.broken_rules(set)
  for scenario in 0..Size(world.problem.scenario_count) {
    if rng.chance(skip_chance) { continue }
    report = Report { set, scenario, outcome: world.outcome(set, scenario) }
    @report(if rng.chance(0.05) { spoil(edit rng, report) } else { report })
    @note_lower_bound()
  }
}

test "the planner agrees with a plain one, when some reports are wrong" (shape: Shape) {
  world = World.new(shape)
  var pair = Pair.new(world.problem, world.total_weight()), rng = random.new(shape.seed)
  for _ in 0..30 {
    set = pair.draw_set(world, edit rng, 0.7)
    scenario = Size(rng.below(shape.scenario_count))
    report = Report { set, scenario, outcome: world.outcome(set, scenario) }
    pair.report(if rng.chance(0.3) { spoil(edit rng, report) } else { report })
  }
}

test "the planner agrees with a plain one, as rules are added" (shape: Shape) {
  world = World.new(shape)
  var pair = Pair.new(world.problem, world.total_weight()), rng = random.new(shape.seed)
  for _ in 0..30 {
    if rng.chance(0.15) {
      // With so few names, some are already taken.
      pair.add_rule("rule {rng.below(10)}", world.random_rule(edit rng, shape))
      pair.note_lower_bound()
    }

    pair.play_round(world, edit rng, 0.1)
  }
}

// Draws a price that's the same as now, beside it, another commitment's, or quite different.
fn random_price(edit rng: random.Rng, prices: [Int], commitment: Int) -> Int {
  now = prices[commitment]
  [now, now - 1, now + 1, prices[rng.below(prices.size)], -now, now / 2][rng.below(6)]
}

test "the planner agrees with a plain one, as prices change" (shape: Shape) {
  world = World.new(shape)
  var pair = Pair.new(world.problem, world.total_weight()), rng = random.new(shape.seed)
  for round in 0..30 {
    if rng.chance(0.1) {
      // A budget that the best set only just meets lets a price leave no recommendation.
      rule = if rng.chance(0.5) and pair.planner.propose().best is some(best) {
        Rule.budget(Int(best.upfront_cost))
      } else {
        world.random_rule(edit rng, shape)
      }

      pair.add_rule("{round}", rule)
      pair.note_lower_bound()
    }

    if shape.size > 0 and rng.chance(0.7) {
      commitment = rng.below(shape.size)
      price = random_price(edit rng, pair.plain.problem.upfront_costs, commitment)
      pair.change_price(commitment, price)
      pair.note_lower_bound()
    }

    pair.play_round(world, edit rng, 0.2)
  }
}

fn extreme(edit rng: random.Rng) -> Int {
  [Int.min_value(), Int.min_value() + 1, -1, 0, 1, Int.max_value() - 1, Int.max_value()][rng.below(
    7
  )]
}

test "the planner agrees with a plain one, at the ends of an Int's range" (seed: u64) {
  var rng = random.new(seed)
  heaviest = u32.max_value()
  (objective, total_weight) = [
    (Objective.average, 2),
    (Objective.worst_case, 1),
    (Objective.weighted_average([heaviest, heaviest]), 2 * Int(heaviest)),
    (Objective.weighted_average([1, heaviest]), 1 + Int(heaviest)),
  ][rng.below(4)]

  upfront_costs = List.filled_by(5, _ => extreme(edit rng))
  var pair = Pair.new(Problem { upfront_costs, scenario_count: 2, objective }, total_weight)
  has_rules = each(false, true)
  has_new_prices = each(false, true)
  if has_rules and has_new_prices { pair.add_rule("budget", :budget(extreme(edit rng))) }
  for round in 0..40 {
    if has_new_prices {
      pair.note_lower_bound()
      pair.change_price(rng.below(5), extreme(edit rng))
      pair.note_lower_bound()
    }

    if has_rules and round % 8 == 0 {
      limit = extreme(edit rng)
      amounts = List.filled_by(5, _ => extreme(edit rng))
      pair.add_rule(
        "{round}",
        :total(amounts, if rng.chance(0.5) { :at_least(limit) } else { :at_most(limit) }),
      )
    }

    next = pair.propose().proposal else return
    cut = Cut { constant: extreme(edit rng), slopes: List.filled_by(5, _ => extreme(edit rng)) }
    outcome = if rng.chance(0.1) { Outcome.failed(cut) } else { :solved(extreme(edit rng), cut) }
    pair.report(Report { set: next.commitments, scenario: next.scenarios[0], outcome })
  }
}
