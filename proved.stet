// The package's promises about whole runs of a planner. This file is only here for its proofs.
import ./bound { floors_last }
import ./evidence { Evidence }
import ./linear { Linear }
import ./model { Model, best_case_is_a_lower_bound, evaluations_last }
import ./recourse {
  Outcome, Planner, Problem, Progress, Rule, come_first_in, right_bound_is_highest_floor,
}
import ./rules { NamedRule, are_kept_in, obeys, obeys_at }

pub data Report { commitments: List<Bool>, scenario: Int, outcome: Outcome }
pub type Call = report(Report) | add_rule(Text, Rule) | change_price(Int, Int) | solve(Int, Size?)

// A generic function is only proved for the closures that are passed to it. This port stands for
// any solver, since it may give any answer or fail, and needn't do the same twice.
pub port Solver {
  answer(set: [Bool], scenario: Size) -> Outcome fails SolverFailed
}

pub data SolverFailed {}

// Makes any calls at all, and carries on past those that fail.
fn call_all(edit planner: Planner, calls: [Call]) {
  claim loses_nothing(planner, old planner)
  claim changes_a_price(calls) or carries_on(planner, old planner)

  // Only add_rule adds a rule.
  claim planner.rules.size == old planner.rules.size
    or any call in calls { call is :add_rule(_, _) }

  for call in calls {
    invariant loses_nothing(planner, old planner)
    invariant changes_a_price(calls) or carries_on(planner, old planner)
    invariant planner.rules.size == old planner.rules.size
      or any other in calls { other is :add_rule(_, _) }

    spec was = planner
    make_call(edit planner, call)
    proof if not changes_a_price(calls) { carrying_on_adds_up(old planner, was, planner) }
  }
}

fn make_call(edit planner: Planner, call: Call) {
  claim loses_nothing(planner, old planner)
  claim call is :change_price(_, _) or carries_on(planner, old planner)
  claim call is :add_rule(_, _) or planner.rules.size == old planner.rules.size
  claim call is :solve(_, _) or adds_only(planner, old planner, [call])

  match call {
    :report(report) => planner.report(
      report.commitments, report.scenario, report.outcome,
    ) catch _ {}
    :add_rule(name, rule) => planner.add_rule(name, rule) catch _ {}
    :change_price(commitment, price) => planner.change_price(commitment, price) catch _ {}
    :solve(max_gap, max_proposals) => {
      _ = planner.solve(
        (set, scenario) => Solver.answer(set, scenario),
        max_gap,
        max_proposals,
      ) catch _ {}
    }
  }

  proof if call is not :change_price(_, _) {
    floors_last(old planner.model, old planner.rules, planner.model, planner.rules)
  }
}

spec fn changes_a_price(calls: [Call]) -> Bool {
  any call in calls { call is :change_price(_, _) }
}

// Whether a planner has kept all that it knew, all its rules, the order in which its sets were
// completed and its lower bound, whatever its prices are now.
spec fn loses_nothing(now: Planner, earlier: Planner) -> Bool {
  now.model.remembers(earlier.model)
    and are_kept_in(earlier.rules, now.rules)
    and come_first_in(earlier.completed, now.completed)
    and now.keeps_bound_of(earlier)
}

// Whether a planner has kept its prices, all that it knew and all its rules, and its best set has
// only given way to a cheaper one or to a rule.
spec fn carries_on(now: Planner, earlier: Planner) -> Bool {
  now.model.extends(earlier.model)
    and earlier.rules.is_prefix_of(now.rules)
    and earlier.completed.is_prefix_of(now.completed)
    and if earlier.best is some(was) and obeys(was.set, now.rules) {
      now.best is some(best) and (best == was or best.score < was.score)
    } else {
      true
    }
}

proof fn carrying_on_adds_up(first: Planner, second: Planner, third: Planner) {
  require carries_on(second, first), carries_on(third, second)
  claim carries_on(third, first)
}

// Enters any reports, rules and prices, and carries on past those that are refused. It's apart from
// call_all since it claims that nothing else is learned, which isn't so once a solver has answered.
fn enter_all(edit planner: Planner, calls: [Call]) {
  proved require needs_no_solver(calls)
  claim planner.model.remembers(old planner.model)
  claim changes_a_price(calls) or planner.model.upfront == old planner.model.upfront
  claim adds_only(planner, old planner, calls)

  for call in calls {
    invariant planner.model.remembers(old planner.model)
    invariant changes_a_price(calls) or planner.model.upfront == old planner.model.upfront
    invariant adds_only(planner, old planner, calls)

    make_call(edit planner, call)
  }
}

spec fn needs_no_solver(calls: [Call]) -> Bool {
  every call in calls { call is not :solve(_, _) }
}

// Whether a planner has ruled out no costs and no set, except by these calls' reports and rules.
spec fn adds_only(now: Planner, earlier: Planner, calls: [Call]) -> Bool {
  (every set: List<Bool> {
    every costs: List<Int> {
      if earlier.model.admits(set, costs) and are_true_of(calls, set, costs) {
        now.model.admits(set, costs)
      }
    }
  })
    and every set: List<Bool> {
      every upfront: Linear {
        if set.size == now.model.size()
            and obeys_at(set, earlier.rules, upfront)
            and are_obeyed_by(calls, set, upfront) {
          obeys_at(set, now.rules, upfront)
        }
      }
    }
}

// Whether no report is wrong about a set that works in every scenario, at these follow-up costs.
spec fn are_true_of(calls: [Call], set: [Bool], costs: [Int]) -> Bool {
  every call in calls {
    if call is :report(report) and 0 <= report.scenario < costs.size {
      report.outcome.admits(report.commitments, set, costs[report.scenario])
    }
  }
}

// Whether a set obeys each valid rule, going by the rule's own words.
spec fn are_obeyed_by(calls: [Call], set: [Bool], upfront: Linear) -> Bool {
  every call in calls {
    if call is :add_rule(_, rule) and rule.is_valid(set.size) { rule.allows(set, upfront) }
  }
}

// The other claims speak of what a planner knows. That is all that its accepted reports say,
// however many there are, and no more.
pub fn knows_just_what_it_accepted(problem: Problem, reports: [Report]) -> (Planner, List<Report>) {
  claim if succeeds { has_kept(result.0.model, result.1) }
  claim if succeeds { knows_only(result.0.model, result.1) }

  var planner = Planner.new(problem), accepted = List<Report>()
  for report in reports {
    invariant has_kept(planner.model, accepted)
    invariant knows_only(planner.model, accepted)

    spec was = planner.model
    planner.report(report.commitments, report.scenario, report.outcome) catch _ { continue }
    prove every scenario, known in planner.model.scenarios {
      comes_from(known, scenario, accepted + [report])
    } by {
      report_explains_its_additions(was.scenarios[scenario], known, scenario, accepted, report)
    }

    accepted.push(report)
  }

  (planner, accepted)
}

spec fn has_kept(model: Model, reports: [Report]) -> Bool {
  every report in reports {
    model.has_recorded(report.commitments, report.scenario, report.outcome)
  }
}

spec fn knows_only(model: Model, reports: [Report]) -> Bool {
  every scenario, known in model.scenarios { comes_from(known, scenario, reports) }
}

// Whether each of a scenario's costs, estimates and failures comes from a report on it.
spec fn comes_from(known: Evidence, scenario: Int, reports: [Report]) -> Bool {
  (every set, cost in known.costs {
    any report in reports { report.gives_cost(scenario, set, cost) }
  })
    and (every set: List<Bool> {
      known.least_cost(set) == Int.min_value()
        or any report in reports { report.gives_estimate(scenario, set, known.least_cost(set)) }
    })
    and every set: List<Bool> {
      not known.is_known_to_fail(set) or any report in reports { report.excludes(scenario, set) }
    }
}

spec fn Report.gives_cost(self, scenario: Int, set: [Bool], cost: Int) -> Bool {
  @scenario == scenario and @commitments == set and @outcome is :solved(given, _) and given == cost
}

spec fn Report.gives_estimate(self, scenario: Int, set: [Bool], estimate: Int) -> Bool {
  @scenario == scenario and @outcome is :solved(_, cut) and cut.value(set) == estimate
}

spec fn Report.excludes(self, scenario: Int, set: [Bool]) -> Bool {
  @scenario == scenario and @outcome.excludes(@commitments, set)
}

proof fn report_explains_its_additions(
  was: Evidence,
  now: Evidence,
  scenario: Int,
  earlier: [Report],
  report: Report,
) {
  require comes_from(was, scenario, earlier), now.extends(was)
  require if report.scenario == scenario {
    now.adds_only(was, report.commitments, report.outcome)
  } else {
    identical(now, was)
  }

  claim comes_from(now, scenario, earlier + [report])
}

// However much is reported in between, two reports on a scenario aren't both accepted if either
// one's cut exceeds the other's cost.
pub fn no_cut_exceeds_a_cost(edit planner: Planner, first: Report, between: [Call], last: Report) {
  require first.scenario == last.scenario
  claim if first.outcome is :solved(first_cost, first_cut)
      and last.outcome is :solved(last_cost, last_cut) {
    if last_cut.value(first.commitments) > first_cost
        or first_cut.value(last.commitments) > last_cost {
      fails
    }
  }

  planner.report(first.commitments, first.scenario, first.outcome)
  call_all(edit planner, between)
  planner.report(last.commitments, last.scenario, last.outcome)
}

// A fully evaluated set is never proposed again.
pub fn evaluated_set_stays_settled(edit planner: Planner, calls: [Call]) -> Progress {
  claim if result.proposal is some(proposal) {
    not (old planner.model).is_evaluated(proposal.commitments)
  }

  call_all(edit planner, calls)
  planner.propose()
}

// The solver is never asked what has been answered, whatever rules and prices come in between.
pub fn answer_is_never_asked_again(edit planner: Planner, answer: Report, later: [Call]) {
  claim before Solver.answer(set, scenario) {
    set != answer.commitments or scenario != answer.scenario
  }

  planner.report(answer.commitments, answer.scenario, answer.outcome)
  spec known = planner.model.scenarios[answer.scenario]
  prove known.costs.has(answer.commitments) or known.failures.has(answer.commitments)
  call_all(edit planner, later)
}

// A set that has failed a scenario is never recommended, or even proposed. Nor is any set for which
// the failure's cut is positive.
pub fn failed_set_stays_out(edit planner: Planner, failure: Report, later: [Call]) -> Progress {
  require failure.outcome is :failed(_)
  claim if succeeds and result.best is some(best) {
    not failure.outcome.excludes(failure.commitments, best.commitments)
  }

  claim if succeeds and result.proposal is some(next) {
    not failure.outcome.excludes(failure.commitments, next.commitments)
  }

  planner.report(failure.commitments, failure.scenario, failure.outcome)
  call_all(edit planner, later)
  planner.propose()
}

// A set that breaks a rule is never proposed or recommended, going by the rule's own words and
// today's prices.
pub fn broken_rule_stays_out(
  edit planner: Planner,
  name: Str,
  rule: Rule,
  later: [Call],
) -> Progress {
  claim if succeeds and result.best is some(best) {
    rule.allows(best.commitments, planner.model.upfront)
  }

  claim if succeeds and result.proposal is some(next) {
    rule.allows(next.commitments, planner.model.upfront)
  }

  planner.add_rule(name, rule)
  call_all(edit planner, later)
  planner.propose()
}

// Nor is it put to the solver. For a budget whose prices change, see solve_keeps_the_rules.
pub fn broken_rule_is_never_asked(edit planner: Planner, name: Str, rule: Rule, later: [Call]) {
  claim before Solver.answer(set, _) {
    rule.allows(set, old planner.model.upfront) or (rule is :budget(_) and changes_a_price(later))
  }

  claim if succeeds {
    any kept in planner.rules { kept.name == name and kept.rule == rule }
  }

  planner.add_rule(name, rule)
  call_all(edit planner, later)
}

// Whatever happens to the prices, I'm never told to spend more than a budget.
pub fn budget_is_never_overspent(
  edit planner: Planner,
  name: Str,
  most: Int,
  later: [Call],
) -> Progress {
  claim if succeeds and result.best is some(best) { best.upfront_cost <= most }

  planner.add_rule(name, :budget(most))
  call_all(edit planner, later)
  prove every set: List<Bool> {
    if set.size == planner.model.size() and obeys(set, planner.rules) {
      planner.model.upfront.value(set) <= most
    }
  }

  planner.propose()
}

// A set that obeys the rules is never passed over for one that was completed later and is no
// cheaper.
pub fn first_completed_wins_a_tie(edit planner: Planner, calls: [Call]) -> Progress {
  claim if result.best is some(best) and not (old planner.model).is_evaluated(best.commitments) {
    every set: List<Bool> {
      if (old planner.model).is_evaluated(set) and obeys(set, planner.rules) {
        planner.model.best_case(best.commitments) < planner.model.best_case(set)
      }
    }
  }

  call_all(edit planner, calls)
  planner.propose()
}

// The lower bound never falls, even if the cuts are invalid, prices change or there was no
// recommendation for a while. The best cost only rises if a price changes, or a new rule is broken
// by the set that was recommended.
pub fn bounds_only_close_in(edit planner: Planner, calls: [Call]) -> (Progress, Progress) {
  claim if result.0.best is some(earlier) and result.1.best is some(later) {
    earlier.lower_bound <= later.lower_bound <= later.cost
  }

  claim if result.0.best is some(earlier) and not obeys(earlier.commitments, planner.rules) {
    changes_a_price(calls) or any call in calls { call is :add_rule(_, _) }
  }

  // A set that only ties with the recommended one doesn't take its place.
  claim if not changes_a_price(calls)
      and result.0.best is some(earlier)
      and obeys(earlier.commitments, planner.rules) {
    result.1.best is some(later)
      and later.cost <= earlier.cost
      and (later.commitments == earlier.commitments
        or planner.model.best_case(later.commitments)
          < planner.model.best_case(earlier.commitments))
  }

  first = planner.propose()
  call_all(edit planner, calls)
  spec (was, now) = (old planner.model, planner.model)
  second = planner.propose()
  if first.best is some(earlier) and second.best is some(later) {
    proof right_bound_is_highest_floor(earlier, was, old planner.rules)
    proof right_bound_is_highest_floor(later, now, planner.rules)
    spec (low, high) = (now.best_case(later.commitments), was.best_case(earlier.commitments))
    proof if not changes_a_price(calls) and obeys(earlier.commitments, planner.rules) {
      rounding_keeps_order(low, high, now.scale)
    }
  }

  (first, second)
}

proof fn rounding_keeps_order(low: Int, high: Int, scale: Int) {
  require low <= high, scale > 0
  claim low.floor_div(scale) <= high.floor_div(scale)
}

// Take any rival set that really works and obeys the rules. If no report is wrong about it, then it
// doesn't beat the lower bound or save more than the gap, and the search doesn't end with anything
// worse.
pub fn no_better_set_is_missed(
  problem: Problem,
  calls: [Call],
  rival: List<Bool>,
  costs: List<Int>,
) -> (Planner, Progress) {
  proved require rival.size == problem.upfront_costs.size and costs.size == problem.scenario_count
  proved require needs_no_solver(calls) and are_true_of(calls, rival, costs)
  claim if succeeds { result.0.model.is_for_repriced(problem) }
  claim if succeeds and not changes_a_price(calls) { result.0.model.is_for(problem) }
  claim if succeeds and are_obeyed_by(calls, rival, result.0.model.upfront) {
    result.1.best is not none or result.1.proposal is not none
  }

  claim if succeeds
      and are_obeyed_by(calls, rival, result.0.model.upfront)
      and result.1.best is some(best) {
    known = result.0.model
    rival_score = known.exact_score(rival, costs)
    best.lower_bound * known.scale <= rival_score
      and known.exact_score(best.commitments, best.scenario_costs) - rival_score
        <= best.gap * known.scale
  }

  var planner = Planner.new(problem)
  prove planner.model.admits(rival, costs)
  enter_all(edit planner, calls)
  proof best_case_is_a_lower_bound(planner.model, rival, costs)
  progress = planner.propose()
  prove if are_obeyed_by(calls, rival, planner.model.upfront) { obeys(rival, planner.rules) }
  proof if obeys(rival, planner.rules) {
    gap_covers_rival(planner.model, planner.rules, progress, rival, costs)
  }

  (planner, progress)
}

// The claims above hold across calls of solve. These are about the answers that it gets itself.
pub fn solve_keeps_the_rules(
  edit planner: Planner,
  max_gap: Int,
  max_proposals: Size?,
) -> Progress {
  // A fully evaluated set is never asked about or proposed again.
  claim before Solver.answer(set, _) { not (old planner.model).is_evaluated(set) }
  claim if succeeds and result.proposal is some(next) {
    not planner.model.is_evaluated(next.commitments)
  }

  // A set that breaks a rule at today's prices is never asked about.
  claim before Solver.answer(set, _) { obeys_at(set, old planner.rules, old planner.model.upfront) }

  // A set that fails any scenario is never recommended.
  claim if succeeds and result.best is some(best) {
    every recourse.ask(_, set, _) returned outcome { not outcome.excludes(set, best.commitments) }
  }

  // A cut that exceeds a cost already observed is rejected.
  claim if succeeds {
    every recourse.ask(_, _, scenario) returned outcome {
      every recourse.ask(_, set, its_scenario) returned other {
        if scenario == its_scenario and outcome is :solved(_, cut) and other is :solved(cost, _) {
          cut.value(set) <= cost
        }
      }
    }
  }

  progress = planner.solve((set, scenario) => Solver.answer(set, scenario), max_gap, max_proposals)
  proof recorded_cuts_respect_costs(planner.model)
  progress
}

// The claims about solve see its solver through `ask`. Nothing else calls the solver, and `ask`
// calls it once and passes on the question, the answer and any failure unchanged.
pub fn solver_is_only_asked(edit planner: Planner, max_gap: Int, max_proposals: Size?) -> Progress {
  claim Solver.answer.calls.size == recourse.ask.calls.size
  claim (Solver.answer failed) == (recourse.ask failed)

  // Each answer that `ask` returned is one that the solver gave to the same question.
  claim every recourse.ask(_, set, scenario) returned outcome {
    not every Solver.answer(asked, its_scenario) returned answer {
      asked != set or its_scenario != scenario or answer != outcome
    }
  }

  planner.solve((set, scenario) => Solver.answer(set, scenario), max_gap, max_proposals)
}

proof fn recorded_cuts_respect_costs(model: Model) {
  claim every known in model.scenarios {
    every set, cost in known.costs { known.least_cost(set) <= cost }
  }
}

// Take any rival set that really works and obeys the rules. Unless a report or the solver is wrong
// about it, solve recommends a set that's within max_gap of it.
pub fn solve_misses_no_better_set(
  problem: Problem,
  calls: [Call],
  max_gap: Size,
  rival: List<Bool>,
  costs: List<Int>,
) -> (Planner, Progress) {
  proved require rival.size == problem.upfront_costs.size and costs.size == problem.scenario_count
  proved require needs_no_solver(calls) and are_true_of(calls, rival, costs)
  claim if succeeds { result.0.model.is_for_repriced(problem) }
  claim if succeeds and not changes_a_price(calls) { result.0.model.is_for(problem) }
  claim if succeeds and are_obeyed_by(calls, rival, result.0.model.upfront) {
    known = result.0.model
    (any recourse.ask(_, set, scenario) returned outcome {
      scenario < costs.size and not outcome.admits(set, rival, costs[scenario])
    })
      or (result.1.best is some(best)
        and known.exact_score(best.commitments, best.scenario_costs)
          <= known.exact_score(rival, costs) + max_gap * known.scale)
  }

  var planner = Planner.new(problem)
  prove planner.model.admits(rival, costs)
  enter_all(edit planner, calls)
  prove planner.model.admits(rival, costs)
  progress = planner.solve((set, scenario) => Solver.answer(set, scenario), max_gap)

  // Calling propose brings in its claims, which then hold of what solve returned.
  again = planner.propose()
  prove again == progress
  prove if are_obeyed_by(calls, rival, planner.model.upfront) { obeys(rival, planner.rules) }
  proof if planner.model.admits(rival, costs) and obeys(rival, planner.rules) {
    gap_covers_rival(planner.model, planner.rules, again, rival, costs)
  }

  (planner, progress)
}

proof fn gap_covers_rival(
  known: Model,
  kept: [NamedRule],
  progress: Progress,
  rival: List<Bool>,
  costs: List<Int>,
) {
  require known.admits(rival, costs), obeys(rival, kept)
  require if progress.best is some(best) {
    best.has_right_bounds(known, kept)
      and known.is_evaluated(best.commitments)
      and best.scenario_costs == known.known_costs(best.commitments)
  }

  claim known.may_work(rival)
  claim if progress.best is some(best) {
    best.lower_bound * known.scale <= known.exact_score(rival, costs)
  }

  claim if progress.best is some(best) {
    known.exact_score(best.commitments, best.scenario_costs) - known.exact_score(rival, costs)
      <= best.gap * known.scale
  }

  best_case_is_a_lower_bound(known, rival, costs)
}
