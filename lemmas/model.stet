part of model

proof fn higher_costs_combine_higher(weights: List<u32>?, low: [Int], high: [Int], count: Int) {
  require low.size == high.size, every i in 0..low.size { low[i] <= high[i] }
  claim combined(weights, low, count) <= combined(weights, high, count)

  if count > 0 { higher_costs_combine_higher(weights, low, high, count - 1) }
}

pub proof fn best_case_is_a_lower_bound(model: Model, set: [Bool], costs: [Int]) {
  require model.admits(set, costs)
  claim model.may_work(set) and model.best_case(set) <= model.exact_score(set, costs)

  higher_costs_combine_higher(model.weights, model.least_costs(set), costs, costs.size)
}

pub proof fn evaluations_last(earlier: Model, later: Model, set: [Bool]) {
  require later.extends(earlier), earlier.is_evaluated(set)
  claim later.is_evaluated(set) and later.best_case(set) == earlier.best_case(set)

  prove later.known_costs(set) == earlier.known_costs(set)
}

pub proof fn best_case_never_falls(earlier: Model, later: Model, set: [Bool]) {
  require later.extends(earlier), later.may_work(set)
  claim earlier.may_work(set) and earlier.best_case(set) <= later.best_case(set)

  if earlier.is_evaluated(set) {
    evaluations_last(earlier, later, set)
  } else {
    costs = if later.is_evaluated(set) { later.known_costs(set) } else { later.least_costs(set) }
    higher_costs_combine_higher(later.weights, earlier.least_costs(set), costs, costs.size)
  }
}

pub proof fn mirror_is_as_good(model: Model, set: [Bool], a: Int, b: Int) {
  require 0 <= a < set.size, 0 <= b < set.size, model.treats_alike(a, b)
  require model.is_unsettled(set), not model.is_reported(mirrored(set, a, b))

  spec image = mirrored(set, a, b)
  claim model.is_unsettled(image) and model.least_score(image) == model.least_score(set)

  prove every known in model.scenarios {
    known.least_cost(image) == known.least_cost(set) and not known.is_known_to_fail(image)
  } by {
    evidence.cuts_ignore_mirroring(known, set, a, b)
  }
}

pub proof fn records_last(
  earlier: Model,
  later: Model,
  set: [Bool],
  scenario: Int,
  outcome: Outcome,
) {
  require later.extends(earlier), earlier.has_recorded(set, scenario, outcome)

  about later.extends(earlier), earlier.has_recorded(set, scenario, outcome)
  claim later.has_recorded(set, scenario, outcome)
}

// The number of unsettled sets that begin with these choices.
pub spec fn unsettled_count(model: Model, start: [Bool]) -> Int {
  decreases max(model.upfront.slopes.size - start.size, 0)
  claim result >= 0

  if start.size >= model.upfront.slopes.size {
    return if model.is_unsettled(start) { 1 } else { 0 }
  }

  unsettled_count(model, start + [false]) + unsettled_count(model, start + [true])
}

pub proof fn fewer_are_unsettled(earlier: Model, later: Model, start: [Bool], settled: [Bool]) {
  require later.extends(earlier), earlier.is_unsettled(settled), not later.is_unsettled(settled)
  decreases max(earlier.upfront.slopes.size - start.size, 0)
  claim unsettled_count(later, start) <= unsettled_count(earlier, start)
  claim if start.is_prefix_of(settled) {
    unsettled_count(later, start) < unsettled_count(earlier, start)
  }

  if start.size < earlier.upfront.slopes.size {
    fewer_are_unsettled(earlier, later, start + [false], settled)
    fewer_are_unsettled(earlier, later, start + [true], settled)
    prove if start.is_prefix_of(settled) { (start + [settled[start.size]]).is_prefix_of(settled) }
  }
}

pub proof fn growth_adds_up(first: Model, second: Model, third: Model) {
  require second.grew_from(first), third.grew_from(second)
  claim third.grew_from(first)
}
