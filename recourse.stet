// Chooses yes-or-no commitments that have to be made before it's known which scenario will happen.
//
// A Planner proposes a set of commitments. Your own solver works out what that set would cost to
// follow up in each scenario, along with a cut, which is a linear lower estimate of that cost for
// every set. The cuts raise a lower bound, and the evaluated sets lower the best cost, until the
// two meet. The method is known as Benders decomposition.

pub module

import ./cut
import ./evidence
import ./model { Model, evaluations_last, fewer_are_unsettled, unsettled_count }
import ./search { Candidate }

pub type Cut = cut.Cut
pub type Outcome = evidence.Outcome
pub type Reason = evidence.Reason
pub type Excess = evidence.Excess
pub type Problem = model.Problem
pub type Objective = model.Objective
pub type InvalidProblem = model.InvalidProblem

// A report that the planner refused.
pub data Rejected { commitments: List<Bool>, scenario: Int, reason: Reason }

Rejected is Shown {
  fn text(self) -> Text {
    "rejected the report on {@commitments} in scenario {@scenario}: {@reason}"
  }
}

// Commitments to evaluate next, and the scenarios that haven't yet been reported for them.
pub data Proposal { commitments: List<Bool>, scenarios: List<Size> }

// The cheapest commitments that have been solved in every scenario.
pub data Recommendation {
  commitments: List<Bool>,
  upfront_cost: i128,

  // The follow-up cost in each scenario, as it was reported.
  scenario_costs: List<Int>,

  // The upfront cost, plus the average or the worst of the follow-up costs, rounded down.
  cost: i128,

  // If the cuts are valid, no commitments that work in every scenario cost less than this.
  lower_bound: i128,

  // The most that other commitments could save. It's rounded up, so 0 means exactly optimal.
  gap: i128,
}

// When there's no proposal, the search is over. The best commitments are then optimal, and if there
// are none, every set fails some scenario.
pub data Progress { proposal: Proposal?, best: Recommendation? }

pub type Planner { internal readonly model: Model, internal readonly best: Candidate? = none }
  claim if @best is some(best) {
    @model.is_evaluated(best.set) and best.score == @model.best_case(best.set)
  }
  claim every set: List<Bool> {
    if @model.is_evaluated(set) { @best is some(best) and best.score <= @model.best_case(set) }
  }

pub fn Planner.new(problem: Problem) -> Planner fails InvalidProblem {
  claim succeeds == problem.is_valid()
  claim if succeeds { result.model.is_for(problem) }

  Planner { model: Model.new(problem) }
}

// Records how some commitments fared in one scenario. Reports may come in any order, and needn't be
// about a proposal, so you can begin with a plan that you already have.
pub fn Planner.report(edit self, commitments: [Bool], scenario: Int, outcome: Outcome)
    fails Rejected {
  claim terminates
  claim succeeds == (old @model).is_consistent_with(commitments, scenario, outcome)
  claim if fails { identical(self, old self) }

  // The answer and its cut are kept, nothing else is learned, and nothing is forgotten.
  claim if succeeds { @model.has_recorded(commitments, scenario, outcome) }
  claim @model.adds_only(old @model, commitments, scenario, outcome)
  claim @model.extends(old @model)

  // Only a cheaper set takes the place of the best one.
  claim @keeps_or_beats(old self)

  // A cut that exceeds a cost already observed is rejected.
  claim if succeeds and outcome is :solved(_, new_cut) {
    every set, cost in @model.scenarios[scenario].costs { new_cut.value(set) <= cost }
  }

  was_complete = @model.is_complete(commitments)
  @model.record(commitments, scenario, outcome) catch reason {
    fail Rejected { commitments, scenario, reason }
  }

  prove every set: List<Bool> {
    if (old @model).is_evaluated(set) {
      @model.is_evaluated(set) and @model.best_case(set) == (old @model).best_case(set)
    }
  } by {
    evaluations_last(old @model, @model, set)
  }

  // Scoring a set takes a pass over the scenarios, so only the report that completes it does that.
  if was_complete or not @model.is_complete(commitments) { return }
  score = @model.reported_score(commitments) else panic("the set is complete")
  if @best is some(best) and best.score <= score { return }
  @best = Candidate { set: commitments, score }
}

// Searches the cuts for the commitments that could cost least. This is the slow call, and it gives
// the same answer until there's another report.
pub fn Planner.propose(self) -> Progress {
  claim terminates

  // A proposal is neither fully evaluated nor known to fail, and has the least estimate of such
  // sets.
  claim if result.proposal is some(proposal) {
    @model.is_unsettled(proposal.commitments) and every set: List<Bool> {
      if @model.is_unsettled(set) {
        @model.least_score(proposal.commitments) <= @model.least_score(set)
      }
    }
  }

  claim if result.proposal is some(proposal) {
    @model.lacks_just(proposal.commitments, proposal.scenarios)
  }

  claim result.best?.commitments == @best?.set
  claim if result.best is some(best) { best.upfront_cost == @model.upfront.value(best.commitments) }

  // What's recommended was solved in every scenario, at these costs, and failed in none.
  claim if result.best is some(best) {
    best.scenario_costs.size == @model.scenarios.size
      and every scenario, known in @model.scenarios {
        known.costs.get(best.commitments) == best.scenario_costs[scenario]
          and not known.is_known_to_fail(best.commitments)
      }
  }

  // It's the cheapest of the sets that are fully evaluated.
  claim every set: List<Bool> {
    if @model.is_evaluated(set) {
      result.best is some(best) and @model.best_case(best.commitments) <= @model.best_case(set)
    }
  }

  claim if result.best is some(best) { best.has_right_bounds(@model) }
  claim if result.best is some(best) { best.lower_bound <= best.cost and best.gap >= 0 }
  claim if result.best is some(best) { (best.gap == 0) == (result.proposal is none) }

  // The planner gives up only if every set fails.
  claim if result.proposal is none and result.best is none {
    every set: List<Bool> { not @model.may_work(set) }
  }

  next = search.most_promising(@model, [], @best?.score)
  Progress {
    proposal: next.map(candidate => @proposal_of(candidate.set)),
    best: @best.map(best => @recommendation_of(best, next?.score else best.score)),
  }
}

fn Planner.proposal_of(self, commitments: [Bool]) -> Proposal {
  Proposal { commitments, scenarios: @model.unsolved_scenarios(commitments) }
}

fn Planner.recommendation_of(self, best: Candidate, least_score: i128) -> Recommendation {
  Recommendation {
    commitments: best.set,
    upfront_cost: @model.upfront.at(best.set),
    scenario_costs: @model.reported_costs(best.set) else panic("the best set is fully evaluated"),
    cost: best.score.floor_div(@model.scale),
    lower_bound: least_score.floor_div(@model.scale),
    gap: (best.score - least_score + @model.scale - 1).floor_div(@model.scale),
  }
}

// Evaluates one proposal after another, by calling the solver with its commitments and a scenario.
// It stops when the search is over, when the gap is at most max_gap, or after max_proposals. If it
// stops early or fails, the planner keeps what it has learned, and another call carries on.
pub fn Planner.solve<E>(
  edit self,
  solver: fn([Bool], Size) -> Outcome fails E,
  max_gap: Int = 0,
  max_proposals: Size? = none,
) -> Progress fails Rejected | E {
  // It ends if each call of the solver does.
  claim terminates

  // It returns what propose would, so all that's claimed of that holds here.
  claim if succeeds { result == @propose() }

  // Whether or not it fails, it keeps what it knew and the solver's answers, and learns no more.
  // Each `except [solver]` lets a solver run a planner of its own.
  claim @model.extends(old @model) and @keeps_or_beats(old self)
  claim has_kept_consistent_answers(@model) except [solver]
  claim has_learned_only_answers(@model, old @model) except [solver]

  // It fails exactly if the solver does, or gives an answer that has to be rejected.
  claim if succeeds {
    has_kept_answers(@model) and ask never failed
  } else {
    is_solver_at_fault(@model)
  } except [solver]

  // It asks nothing that was answered or ruled out, whether before this call or during it.
  claim before ask(_, set, scenario) {
    (old @model).is_unsettled(set)
      and scenario < (old @model).scenarios.size
      and not (old @model).scenarios[scenario].costs.has(set)
  } except [solver]

  claim before ask(_, set, scenario) {
    every ask(_, asked, its_scenario) returned outcome {
      not outcome.excludes(asked, set) and (asked != set or its_scenario != scenario)
    }
  } except [solver]

  // It stops as soon as it reaches a limit or the end, and no sooner.
  claim if succeeds {
    result.is_close_enough(max_gap) or max_proposals == Planner.evaluate.calls.size
  } except [solver]

  claim before Planner.evaluate(planner, proposal, _) {
    progress = planner.propose()
    progress.proposal == proposal
      and not progress.is_close_enough(max_gap)
      and if max_proposals is some(limit) { Planner.evaluate.calls.size < limit } else { true }
  } except [solver]

  var evaluated = 0
  loop {
    invariant @model.extends(old @model) and @keeps_or_beats(old self)
    invariant has_kept_answers(@model) and ask never failed
    invariant has_learned_only_answers(@model, old @model)
    decreases unsettled_count(@model, [])
    invariant evaluated == Planner.evaluate.calls.size
    invariant if max_proposals is some(limit) { evaluated <= limit }

    progress = @propose()
    proposal = progress.proposal else return progress
    if progress.best is some(best) and best.gap <= max_gap { return progress }
    if max_proposals is some(limit) and evaluated >= limit { return progress }

    spec was = @model
    @evaluate(proposal, solver)
    proof fewer_are_unsettled(was, @model, [], proposal.commitments)
    evaluated += 1
  }
}

// Asks the solver about each scenario that a proposal lacks, until one fails.
fn Planner.evaluate<E>(edit self, proposal: Proposal, solver: fn([Bool], Size) -> Outcome fails E)
    fails Rejected | E {
  proved require @model.is_unsettled(proposal.commitments)
  proved require @model.lacks_just(proposal.commitments, proposal.scenarios)
  claim @model.extends(old @model) and @keeps_or_beats(old self)
  claim if succeeds { not @model.is_unsettled(proposal.commitments) }
  claim has_kept_consistent_answers(@model) except [solver]
  claim has_learned_only_answers(@model, old @model) except [solver]
  claim if succeeds {
    has_kept_answers(@model) and ask never failed
  } else {
    is_solver_at_fault(@model)
  } except [solver]

  claim before ask(_, set, scenario) {
    set == proposal.commitments
      and proposal.scenarios.has(scenario)
      and every ask(_, _, its_scenario) returned outcome {
        outcome is :solved(_, _) and its_scenario < scenario
      }
  } except [solver]

  for at, scenario in proposal.scenarios {
    invariant @model.extends(old @model) and @keeps_or_beats(old self)
    invariant has_kept_answers(@model) and ask never failed
    invariant has_learned_only_answers(@model, old @model)
    invariant every ask(_, _, its_scenario) returned outcome {
      outcome is :solved(_, _) and at > 0 and its_scenario <= proposal.scenarios[at - 1]
    }

    invariant every i in 0..at {
      @model.scenarios[proposal.scenarios[i]].costs.has(proposal.commitments)
    }

    outcome = ask(solver, proposal.commitments, scenario)
    @report(proposal.commitments, scenario, outcome)
    if outcome is :failed(_) { break }
  }
}

// Claims can't name a function parameter's calls, so every call of a solver has to go through here.
fn ask<E>(
  solver: fn([Bool], Size) -> Outcome fails E,
  commitments: [Bool],
  scenario: Size,
) -> Outcome fails E {
  solver(commitments, scenario)
}

// The terms that claims use.

// Whether each of the solver's answers so far is known in full.
spec fn has_kept_answers(known: Model) -> Bool {
  every ask(_, set, scenario) returned outcome { known.has_recorded(set, scenario, outcome) }
}

// Whether only an answer that contradicts what's known is missing.
spec fn has_kept_consistent_answers(known: Model) -> Bool {
  every ask(_, set, scenario) returned outcome {
    known.has_recorded(set, scenario, outcome)
      or not known.is_consistent_with(set, scenario, outcome)
  }
}

// Whether a set that could have these costs still could, unless an answer has said otherwise.
spec fn has_learned_only_answers(known: Model, earlier: Model) -> Bool {
  every rival: List<Bool> {
    every costs: List<Int> {
      not earlier.admits(rival, costs)
        or known.admits(rival, costs)
        or any ask(_, set, scenario) returned outcome {
          scenario < costs.size and not outcome.admits(set, rival, costs[scenario])
        }
    }
  }
}

// Whether the solver has failed, or one of its answers contradicts what's known.
spec fn is_solver_at_fault(known: Model) -> Bool {
  ask failed or any ask(_, set, scenario) returned outcome {
    not known.is_consistent_with(set, scenario, outcome)
  }
}

internal spec fn Progress.is_close_enough(self, max_gap: Int) -> Bool {
  @proposal is none or (@best is some(best) and best.gap <= max_gap)
}

internal spec fn Planner.keeps_or_beats(self, earlier: Planner) -> Bool {
  was = earlier.best else return true
  @best is some(now) and (now == was or now.score < was.score)
}

// Whether the cost, the lower bound and the gap come from a set that no other set could beat.
internal spec fn Recommendation.has_right_bounds(self, known: Model) -> Bool {
  score = known.best_case(@commitments)
  @cost == score.floor_div(known.scale) and any lowest: List<Bool> {
    known.may_work(lowest)
      and (every set: List<Bool> {
        if known.may_work(set) { known.best_case(lowest) <= known.best_case(set) }
      })
      and @lower_bound == known.best_case(lowest).floor_div(known.scale)
      and @gap == (score - known.best_case(lowest)).ceil_div(known.scale)
  }
}
