// Chooses yes-or-no commitments that have to be made before it's known which scenario will happen.
//
// A Planner proposes a set of commitments. Your own solver works out what that set would cost to
// follow up in each scenario, along with a cut, which is a linear lower estimate of that cost for
// every set. The cuts raise a lower bound, and the evaluated sets lower the best cost, until the
// two meet. The method is known as Benders decomposition.

pub module

import ./cut
import ./evidence
import ./model { Model }
import ./search { Candidate }

pub type Cut = cut.Cut
pub type Outcome = evidence.Outcome
pub type Reason = evidence.Reason
pub type Excess = evidence.Excess
pub type Problem = model.Problem
pub type Objective = model.Objective
pub type InvalidProblem = model.InvalidProblem

// A report that the planner refused.
pub data Rejected { commitments: List<Bool>, scenario: Int, reason: Reason }

Rejected is Shown {
  fn text(self) -> Text {
    "rejected the report on {@commitments} in scenario {@scenario}: {@reason}"
  }
}

// Commitments to evaluate next, and the scenarios that haven't yet been reported for them.
pub data Proposal { commitments: List<Bool>, scenarios: List<Size> }

// The cheapest commitments that have been solved in every scenario.
pub data Recommendation {
  commitments: List<Bool>,
  upfront_cost: i128,

  // The follow-up cost in each scenario, as it was reported.
  scenario_costs: List<Int>,

  // The upfront cost, plus the average or the worst of the follow-up costs, rounded down.
  cost: i128,

  // If the cuts are valid, no commitments that work in every scenario cost less than this.
  lower_bound: i128,

  // The most that other commitments could save. It's rounded up, so 0 means exactly optimal.
  gap: i128,
}

// When there's no proposal, the search is over. The best commitments are then optimal, and if there
// are none, every set fails some scenario.
pub data Progress { proposal: Proposal?, best: Recommendation? }

pub type Planner { model: Model, best: Candidate? = none }

pub fn Planner.new(problem: Problem) -> Planner fails InvalidProblem {
  Planner { model: Model.new(problem) }
}

// Records how some commitments fared in one scenario. Reports may come in any order, and needn't be
// about a proposal, so you can begin with a plan that you already have.
pub fn Planner.report(edit self, commitments: [Bool], scenario: Int, outcome: Outcome)
    fails Rejected {
  @model.record(commitments, scenario, outcome) catch reason {
    fail Rejected { commitments, scenario, reason }
  }

  score = @model.reported_score(commitments) else return
  if @best is some(best) and best.score <= score { return }
  @best = Candidate { set: commitments, score }
}

// Searches the cuts for the commitments that could cost least. This is the slow call, and it gives
// the same answer until there's another report.
pub fn Planner.propose(self) -> Progress {
  next = search.most_promising(@model, @best?.score)
  Progress {
    proposal: next.map(candidate => @proposal_of(candidate.set)),
    best: @best.map(best => @recommendation_of(best, next?.score else best.score)),
  }
}

fn Planner.proposal_of(self, commitments: [Bool]) -> Proposal {
  Proposal { commitments, scenarios: @model.unsolved_scenarios(commitments) }
}

fn Planner.recommendation_of(self, best: Candidate, least_score: i128) -> Recommendation {
  Recommendation {
    commitments: best.set,
    upfront_cost: @model.upfront.at(best.set),
    scenario_costs: @model.reported_costs(best.set) else panic("the best set is fully evaluated"),
    cost: best.score.floor_div(@model.scale),
    lower_bound: least_score.floor_div(@model.scale),
    gap: (best.score - least_score + @model.scale - 1).floor_div(@model.scale),
  }
}

// Evaluates one proposal after another, by calling the solver with its commitments and a scenario.
// It stops when the search is over, when the gap is at most max_gap, or after max_proposals. If it
// stops early or fails, the planner keeps what it has learned, and another call carries on.
pub fn Planner.solve<E>(
  edit self,
  solver: fn([Bool], Size) -> Outcome fails E,
  max_gap: Int = 0,
  max_proposals: Size? = none,
) -> Progress fails Rejected | E {
  var evaluated = 0
  loop {
    progress = @propose()
    proposal = progress.proposal else return progress
    if progress.best is some(best) and best.gap <= max_gap { return progress }
    if max_proposals is some(limit) and evaluated >= limit { return progress }

    for scenario in proposal.scenarios {
      outcome = solver(proposal.commitments, scenario)
      @report(proposal.commitments, scenario, outcome)
      if outcome is :failed(_) { break }
    }

    evaluated += 1
  }
}
