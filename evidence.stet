// What has been reported about one scenario, and the checks that keep those reports consistent.
part lemmas/evidence

import ./cut { Cut, widen }
import ./linear { Choice, Linear, contains, is_inside, mirrored }

// What a solver found for one set of commitments in one scenario.
pub type Outcome =
  // The follow-up cost, and a cut that exceeds this scenario's follow-up cost for no set.
  | solved(Int, Cut)
  // No follow-up is possible. If there's a cut, it's positive for this set, and every set for which
  // it's positive fails this scenario too.
  | failed(Cut?)

// A cut's value for some commitments, which is above their reported cost.
pub data Excess { commitments: List<Bool>, cost: Int, cut_value: i128 }

// Why a report can't be right.
pub type Reason =
  | no_such_scenario
  | wrong_number_of_commitments
  | wrong_number_of_slopes
  | answer_changed
  | cut_exceeds_cost(Excess)
  | earlier_cut_exceeds_cost(Excess)
  | failure_cut_allows_failed_set
  | failure_cut_excludes_solved_set(List<Bool>)
  | earlier_failure_cut_excludes_set

Reason is Shown {
  fn text(self) -> Text {
    match self {
      :no_such_scenario => "there's no such scenario"
      :wrong_number_of_commitments => "the set needs a yes or a no for each commitment"
      :wrong_number_of_slopes => "the cut needs one slope for each commitment"
      :answer_changed => "a different answer was already reported for these commitments"
      :cut_exceeds_cost(excess) => "the cut {describe(excess)}"
      :earlier_cut_exceeds_cost(excess) => "an earlier cut {describe(excess)}"
      :failure_cut_allows_failed_set => "the failure's cut isn't positive for the set that failed"
      :failure_cut_excludes_solved_set(set) => "the failure's cut rules out {set}, which was solved"
      :earlier_failure_cut_excludes_set => "an earlier failure's cut rules out these commitments"
    }
  }
}

fn describe(excess: Excess) -> Text {
  "gives {excess.cut_value} for {excess.commitments}, above its reported cost of {excess.cost}"
}

pub type Evidence {
  // The number of commitments.
  pub readonly size: Size,
  pub readonly costs: Map<List<Bool>, Int> = Map(),
  pub readonly failures: Set<List<Bool>> = Set(),
  pub readonly cuts: List<Linear>,
  pub readonly failure_cuts: List<Linear> = [],
}
  claim @cuts.size > 0
  claim every cut in @cuts { cut.slopes.size == @size }
  claim every cut in @failure_cuts { cut.slopes.size == @size }
  claim every set, _ in @costs { set.size == @size }

  // No cut that was kept exceeds a reported cost, whichever came first.
  claim every set, cost in @costs {
    every cut in @cuts { cut.value(set) <= cost }
  }

  // No set both has a cost and fails.
  claim every set, _ in @costs { not @is_known_to_fail(set) }

// The first cut says only that a cost is an Int, so there's an estimate from the start, and nothing
// assumes that costs are positive.
pub fn Evidence.new(size: Size) -> Evidence {
  claim result.size == size and result.costs.is_empty()
  claim every set: List<Bool> {
    every cost: Int { result.admits(set, cost) }
  }

  Evidence { size, cuts: [Linear.flat(size, Int.min_value())] }
}

// Gathers the failures of some scenarios as if they were one's, and leaves out their costs.
pub fn Evidence.of_failures(size: Size, scenarios: [Evidence]) -> Evidence {
  proved require every known in scenarios { known.size == size }
  claim result.size == size and result.costs.is_empty()
  claim every set: List<Bool> {
    result.is_known_to_fail(set) == any known in scenarios { known.is_known_to_fail(set) }
  }

  var failures = Set<List<Bool>>(), failure_cuts = List<Linear>()
  for known in scenarios {
    failures.add_all(known.failures)
    failure_cuts.extend(known.failure_cuts)
  }

  Evidence { size, failures, cuts: [Linear.flat(size, 0)], failure_cuts }
}

// How many of each thing had been recorded at some time.
pub data Extent { costs: Size, failures: Size, cuts: Size, failure_cuts: Size }

pub fn Evidence.extent(self) -> Extent {
  claim @has_extent(result)

  Extent {
    costs: @costs.size,
    failures: @failures.size,
    cuts: @cuts.size,
    failure_cuts: @failure_cuts.size,
  }
}

// Returns the evidence as it was when it had an earlier extent.
pub fn Evidence.rewound(self, extent: Extent) -> Evidence {
  require extent.cuts > 0
  claim result.size == @size
  claim every earlier: Evidence {
    if @grew_from(earlier) and earlier.has_extent(extent) {
      result.extends(earlier) and earlier.extends(result)
    }
  }

  Evidence {
    size: @size,
    costs: Map.of(@costs.entry_list()[..extent.costs], entry => (entry.key, entry.value)),
    failures: Set.of(@failures.keys()[..extent.failures]),
    cuts: @cuts[..extent.cuts],
    failure_cuts: @failure_cuts[..extent.failure_cuts],
  }
}

// Keeps an outcome, unless it contradicts itself or an earlier one.
pub fn Evidence.record(edit self, set: [Bool], outcome: Outcome) fails Reason {
  claim succeeds == (old self).is_consistent_with(set, outcome)
  claim if fails { identical(self, old self) }
  claim if succeeds { @has_recorded(set, outcome) }
  claim @extends(old self) and @grew_from(old self)

  // It learns nothing but what the outcome says.
  claim @adds_only(old self, set, outcome)
  claim every other: List<Bool> {
    every cost: Int {
      if (old self).admits(other, cost) and outcome.admits(set, other, cost) {
        @admits(other, cost)
      }
    }
  }

  if set.size != @size { fail :wrong_number_of_commitments }

  match outcome {
    :solved(cost, cut) => @record_cost(set, cost, widen(cut))
    :failed(cut) => @record_failure(set, cut.map(widen))
  }
}

fn Evidence.record_cost(edit self, set: [Bool], cost: Int, take cut: Linear) fails Reason {
  if cut.slopes.size != @size { fail :wrong_number_of_slopes }
  if @failures.has(set) { fail :answer_changed }
  if @costs.get(set) is some(earlier) and earlier != cost { fail :answer_changed }
  if @rules_out(set) { fail :earlier_failure_cut_excludes_set }

  if excess_over(cut, set, cost) is some(excess) { fail :cut_exceeds_cost(excess) }
  for other, other_cost in @costs {
    if excess_over(cut, other, other_cost) is some(excess) { fail :cut_exceeds_cost(excess) }
  }

  for earlier in @cuts {
    if excess_over(earlier, set, cost) is some(excess) { fail :earlier_cut_exceeds_cost(excess) }
  }

  @costs[set] = cost
  @cuts.push_unique(cut)
}

fn excess_over(cut: Linear, set: [Bool], cost: Int) -> Excess? {
  cut_value = cut.at(set)
  if cut_value > cost { Excess { commitments: set, cost, cut_value } } else { none }
}

fn Evidence.record_failure(edit self, set: [Bool], failure_cut: Linear?) fails Reason {
  if @costs.has(set) { fail :answer_changed }

  if failure_cut is some(cut) {
    if cut.slopes.size != @size { fail :wrong_number_of_slopes }

    // This catches a cut with its signs reversed, which would rule out the sets that work.
    if cut.at(set) <= 0 { fail :failure_cut_allows_failed_set }
    for other, _ in @costs {
      if cut.at(other) > 0 { fail :failure_cut_excludes_solved_set(other) }
    }

    @failure_cuts.push_unique(cut)
  }

  @failures.add(set)
}

// Whether a set is known to fail this scenario.
pub fn Evidence.rules_out(self, set: [Bool]) -> Bool {
  claim result == @is_known_to_fail(set)

  @failures.has(set) or @failure_cuts.any(cut => cut.at(set) > 0)
}

// Returns the least follow-up cost that the cuts allow a set.
pub fn Evidence.estimate(self, set: [Bool]) -> i128 {
  claim result == @least_cost(set)

  var highest = @cuts[0].at(set)
  for at in 1..@cuts.size { highest = max(highest, @cuts[at].at(set)) }

  highest
}

// Whether every cut gives two commitments the same slope.
pub fn Evidence.are_twins(self, a: Size, b: Size) -> Bool {
  claim result == @treats_alike(a, b)

  @cuts.all(cut => cut.slopes[a] == cut.slopes[b])
    and @failure_cuts.all(cut => cut.slopes[a] == cut.slopes[b])
}

pub fn Evidence.has_report_in(self, region: [Choice]) -> Bool {
  claim every set: List<Bool> {
    if is_inside(set, region) and (@costs.has(set) or @failures.has(set)) { result }
  }

  @costs.any((set, _) => contains(region, set)) or @failures.any(set => contains(region, set))
}

// The terms that claims use.

pub spec fn Evidence.is_known_to_fail(self, set: [Bool]) -> Bool {
  @failures.has(set) or any cut in @failure_cuts { cut.value(set) > 0 }
}

// Whether a set has this size, and isn't known to fail any of these scenarios.
pub spec fn survives(set: [Bool], size: Int, scenarios: [Evidence]) -> Bool {
  set.size == size and every known in scenarios { not known.is_known_to_fail(set) }
}

pub spec fn Evidence.least_cost(self, set: [Bool]) -> Int {
  opaque

  claim every cut in @cuts { cut.value(set) <= result }
  claim if @cuts.size > 0 {
    any cut in @cuts { cut.value(set) == result }
  }

  highest_value(@cuts, set, @cuts.size)
}

// Whether an outcome has the right sizes, and contradicts neither itself nor an earlier report.
pub spec fn Evidence.is_consistent_with(self, set: [Bool], outcome: Outcome) -> Bool {
  set.size == @size and match outcome {
    :solved(cost, cut) => cut.slopes.size == @size
      and @admits(set, cost)
      and cut.value(set) <= cost
      and every other, other_cost in @costs { cut.value(other) <= other_cost }
    :failed(none) => not @costs.has(set)
    :failed(some(cut)) => cut.slopes.size == @size
      and cut.value(set) > 0
      and every other, _ in @costs { cut.value(other) <= 0 }
  }
}

// Whether a set could have this cost, for all that's been reported.
pub spec fn Evidence.admits(self, set: [Bool], cost: Int) -> Bool {
  not @is_known_to_fail(set)
    and (every cut in @cuts { cut.value(set) <= cost })
    and (not @costs.has(set) or @costs[set] == cost)
}

// Whether another set could have this cost, given this outcome for the reported set.
pub spec fn Outcome.admits(self, reported: [Bool], other: [Bool], cost: Int) -> Bool {
  match self {
    :solved(its_cost, cut) => cut.value(other) <= cost and (other != reported or its_cost == cost)
    :failed(none) => other != reported
    :failed(some(cut)) => other != reported and cut.value(other) <= 0
  }
}

// Whether this outcome for the reported set says that another set fails.
pub spec fn Outcome.excludes(self, reported: [Bool], other: [Bool]) -> Bool {
  self is :failed(given) and (other == reported or (given is some(cut) and cut.value(other) > 0))
}

// Whether all that an outcome says is known: its answer, and its cut's value for every set.
pub spec fn Evidence.has_recorded(self, set: [Bool], outcome: Outcome) -> Bool {
  match outcome {
    :solved(cost, cut) => @costs.get(set) == cost
      and every other: List<Bool> { cut.value(other) <= @least_cost(other) }
    :failed(_) => @failures.has(set) and every other: List<Bool> {
      if outcome.excludes(set, other) { @is_known_to_fail(other) }
    }
  }
}

// Whether each cost, estimate and failure was either known earlier, or comes from this outcome.
pub spec fn Evidence.adds_only(self, earlier: Evidence, set: [Bool], outcome: Outcome) -> Bool {
  (every other, cost in @costs {
    earlier.costs.has(other)
      or (other == set and outcome is :solved(reported, _) and reported == cost)
  })
    and (every other: List<Bool> {
      @least_cost(other) == earlier.least_cost(other)
        or (outcome is :solved(_, cut) and @least_cost(other) == cut.value(other))
    })
    and every other: List<Bool> {
      if @is_known_to_fail(other) {
        earlier.is_known_to_fail(other) or outcome.excludes(set, other)
      }
    }
}

// Whether everything that was known earlier is still known.
pub spec fn Evidence.extends(self, earlier: Evidence) -> Bool {
  @size == earlier.size
    and earlier.cuts.is_prefix_of(@cuts)
    and earlier.failure_cuts.is_prefix_of(@failure_cuts)
    and (every set, cost in earlier.costs { @costs.get(set) == cost })
    and every set in earlier.failures { @failures.has(set) }
}

// Whether what was known earlier also comes first, in the same order.
pub spec fn Evidence.grew_from(self, earlier: Evidence) -> Bool {
  opaque
  @extends(earlier)
    and earlier.costs.keys().is_prefix_of(@costs.keys())
    and earlier.failures.keys().is_prefix_of(@failures.keys())
}

pub spec fn Evidence.has_extent(self, extent: Extent) -> Bool {
  @costs.size == extent.costs
    and @failures.size == extent.failures
    and @cuts.size == extent.cuts
    and @failure_cuts.size == extent.failure_cuts
}

pub spec fn Evidence.treats_alike(self, a: Int, b: Int) -> Bool {
  (every cut in @cuts { cut.slopes.get(a) == cut.slopes.get(b) })
    and every cut in @failure_cuts { cut.slopes.get(a) == cut.slopes.get(b) }
}
