// Chooses yes-or-no commitments that have to be made before it's known which scenario will happen.
//
// A Planner proposes a set of commitments. Your own solver works out what that set would cost to
// follow up in each scenario, along with a cut, which is a linear lower estimate of that cost for
// every set. The cuts raise a lower bound, and the evaluated sets lower the best cost, until the
// two meet. The method is known as Benders decomposition. Rules, which can be added at any time,
// limit the sets that it proposes and recommends. Prices can be corrected along the way too.

pub module

part lemmas/recourse

import ./blame
import ./bound {
  Bookmark, bookmark_stays_behind, floors_follow_prices, floors_last, floors_outlast_a_rise,
  is_best_score, is_floor, is_floor_at,
}
import ./cut
import ./evidence
import ./frontier { Frontier, covering_lasts }
import ./linear { clears }
import ./model { Model, evaluations_last, fewer_are_unsettled, unsettled_count }
import ./rules {
  NamedRule, are_kept_in, are_priced_at, broken_by, is_allowed, obeys, obeys_at, repriced,
}
import ./search { Candidate }

pub type Cut = cut.Cut
pub type Outcome = evidence.Outcome
pub type Reason = evidence.Reason
pub type Excess = evidence.Excess
pub type Problem = model.Problem
pub type Objective = model.Objective
pub type InvalidProblem = model.InvalidProblem
pub type Rule = rules.Rule
pub type Limits = rules.Limits
pub type InvalidRule = rules.InvalidRule
pub type Diagnosis = blame.Diagnosis

// A report that the planner refused.
pub data Rejected { commitments: List<Bool>, scenario: Int, reason: Reason }

Rejected is Shown {
  fn text(self) -> Text {
    "rejected the report on {@commitments} in scenario {@scenario}: {@reason}"
  }
}

// A set that doesn't have a yes or a no for each commitment.
pub data WrongSize { expected: Size, given: Size }

WrongSize is Shown {
  fn text(self) -> Text {
    "the set has {@given} choices, and needs one for each of {@expected} commitments"
  }
}

// The least that some set could cost at a new price, which is below the last lower bound.
pub data Undercut { least_cost: i128, lower_bound: i128 }

pub type InvalidPrice = no_such_commitment(Int) | lower_bound_would_fall(Undercut)

InvalidPrice is Shown {
  fn text(self) -> Text {
    match self {
      :no_such_commitment(commitment) => "there's no commitment {commitment}"
      :lower_bound_would_fall(undercut) =>
        "the lower bound would fall from {undercut.lower_bound} to {undercut.least_cost}"
    }
  }
}

// Commitments to evaluate next, and the scenarios that haven't yet been reported for them.
pub data Proposal { commitments: List<Bool>, scenarios: List<Size> }

// The cheapest commitments that obey the rules and have been solved in every scenario.
pub data Recommendation {
  commitments: List<Bool>,
  upfront_cost: i128,

  // The follow-up cost in each scenario, as it was reported.
  scenario_costs: List<Int>,

  // The upfront cost, plus the average or the worst of the follow-up costs, rounded down.
  cost: i128,

  // If the cuts are valid, no commitments that obey the rules and work in every scenario cost less
  // than this.
  lower_bound: i128,

  // The most that other commitments could save. It's rounded up, so 0 means exactly optimal.
  gap: i128,
}

// When there's no proposal, the search is over. The best commitments are then optimal, and if there
// are none, every set breaks a rule or fails some scenario, and why_no_set says which.
pub data Progress { proposal: Proposal?, best: Recommendation? }

pub type Planner {
  internal readonly model: Model,
  internal readonly rules: List<NamedRule> = [],

  // The fully evaluated sets, in the order that they were completed. A new rule or price may leave
  // any of them as the best.
  internal readonly completed: List<Candidate> = [],
  internal readonly best: Candidate? = none,

  // During a spell with no best set, this marks the last time that there was one.
  internal readonly bookmark: Bookmark? = none,

  // The open sets in order, so that each of thousands of proposals needn't start from scratch.
  frontier: Frontier,
}
  claim every done in @completed {
    @model.is_evaluated(done.set) and done.score == @model.best_case(done.set)
  }
  claim every set: List<Bool> {
    if @model.is_evaluated(set) {
      any done in @completed { done.set == set }
    }
  }
  claim is_first_cheapest(@best, @completed, @rules)

  // Each rule means what its words say at today's prices.
  claim are_priced_at(@rules, @model.upfront)
  claim if @bookmark is some(mark) { mark.is_behind(@model, @rules) }
  claim @frontier.covers(@model, @rules)

pub fn Planner.new(problem: Problem) -> Planner fails InvalidProblem {
  claim succeeds == problem.is_valid()
  claim if succeeds { result.model.is_for(problem) and result.rules.is_empty() }
  claim if succeeds {
    every cost: i128 { not result.has_reached(cost) }
  }

  known = Model.new(problem)
  Planner { frontier: Frontier.new(known), model: known }
}

// Records how some commitments fared in one scenario. Reports may come in any order, and needn't be
// about a proposal or obey the rules, so you can begin with a plan that you already have.
pub fn Planner.report(edit self, commitments: [Bool], scenario: Int, outcome: Outcome)
    fails Rejected {
  claim terminates
  claim succeeds == (old @model).is_consistent_with(commitments, scenario, outcome)
  claim if fails { identical(self, old self) }

  // The answer and its cut are kept, nothing else is learned, and nothing is forgotten.
  claim if succeeds { @model.has_recorded(commitments, scenario, outcome) }
  claim @model.adds_only(old @model, commitments, scenario, outcome)
  claim @model.extends(old @model)

  // Only a cheaper set takes the place of the best one.
  claim @keeps_or_beats(old self)

  // A cut that exceeds a cost already observed is rejected.
  claim if succeeds and outcome is :solved(_, new_cut) {
    every set, cost in @model.scenarios[scenario].costs { new_cut.value(set) <= cost }
  }

  was_complete = @model.is_complete(commitments)
  @model.record(commitments, scenario, outcome) catch reason {
    fail Rejected { commitments, scenario, reason }
  }

  prove every set: List<Bool> {
    if (old @model).is_evaluated(set) {
      @model.is_evaluated(set) and @model.best_case(set) == (old @model).best_case(set)
    }
  } by {
    evaluations_last(old @model, @model, set)
  }

  proof if @bookmark is some(mark) {
    floors_last(old @model, @rules, @model, @rules)
    bookmark_stays_behind(mark, old @model, @rules, @model, @rules)
  }

  proof covering_lasts(@frontier, old @model, @rules, @model, @rules)

  // Scoring a set takes a pass over the scenarios, so only the report that completes it does that.
  is_completed = not was_complete and @model.is_complete(commitments)
  if is_completed {
    score = @model.reported_score(commitments) else panic("the set is complete")
    @completed.push(Candidate { set: commitments, score })
    is_beaten = @best is some(best) and best.score <= score
    if not is_beaten and is_allowed(commitments, @rules) {
      @best = Candidate { set: commitments, score }
    }
  }

  if is_completed or outcome is :failed(_) {
    @frontier.move_past(commitments, @model, @rules, @best?.score)
  }
}

// Adds a rule for good, at any point in the search. Every answer and cut is kept. If the best set
// breaks the rule, the cheapest fully evaluated set that obeys all the rules takes its place.
pub fn Planner.add_rule(edit self, name: Str, rule: Rule) fails InvalidRule {
  claim terminates
  claim succeeds
    == (rule.is_valid(@model.size()) and every kept in old @rules { kept.name != name })
  claim if fails { identical(self, old self) }
  claim identical(@model, old @model) and @completed == old @completed
  claim @keeps_bound_of(old self) and @holds_bound_in_a_spell(old self)

  // The rule goes after the others, and is broken by just the sets that its words rule out.
  claim if succeeds {
    @rules.size == old @rules.size + 1
      and (old @rules).is_prefix_of(@rules)
      and @rules[@rules.size - 1].name == name
      and @rules[@rules.size - 1].rule == rule
      and every set: List<Bool> {
        if set.size == @model.size() {
          clears(set, @rules[@rules.size - 1].walls) == rule.allows(set, @model.upfront)
        }
      }
  }

  if @rules.any(kept => kept.name == name) { fail :name_taken }
  proof cheapest_has_best_score(@best, @completed, @model, @rules)
  @rules.push(NamedRule { name, rule, walls: rule.walls(@model.upfront) })
  if @best is some(best) and not is_allowed(best.set, @rules) {
    @bookmark = Bookmark.new(@model, @rules[..@rules.size - 1], best.score)
    @best = first_cheapest(@completed, @rules)
  }

  proof covering_lasts(@frontier, @model, old @rules, @model, @rules)
  proof floors_last(@model, old @rules, @model, @rules)
  proof if @bookmark is some(mark) {
    bookmark_stays_behind(mark, @model, old @rules, @model, @rules)
  }
}

// Gives a commitment a new upfront cost, at any point in the search. Every answer, cut and rule is
// kept, and budgets count the new price. The lower bound never falls, so a price is refused if some
// set could then cost less than the last one. Checking a price cut for that takes two searches.
pub fn Planner.change_price(edit self, commitment: Int, price: Int) fails InvalidPrice {
  spec was = old self
  spec upfront = was.model.upfront.with_slope(commitment, price)
  claim terminates

  // A price is accepted unless it would let a set cost less than the lower bound has been.
  claim succeeds
    == (0 <= commitment < was.model.size() and every cost: i128 {
      if was.has_reached(cost) { is_floor_at(cost, was.model, was.rules, upfront) }
    })

  claim @keeps_bound_of(was) and @holds_bound_in_a_spell(was)
  claim if was.model.upfront.slopes.get(commitment) is some(least) and least <= price { succeeds }
  claim if fails or was.model.upfront.slopes.get(commitment) == price { identical(self, was) }

  // Just that price changes. Every answer, cut and rule is kept, and so is the order of completion.
  claim if succeeds { @model.upfront == upfront }
  claim @model.knows_the_same_as(was.model)
  claim @rules.size == was.rules.size and are_kept_in(was.rules, @rules)
  claim @completed.size == was.completed.size and come_first_in(was.completed, @completed)

  old_price = @model.upfront.slopes.get(commitment) else fail :no_such_commitment(commitment)
  proof if price >= old_price { floors_outlast_a_rise(@model, @rules, commitment, price) }
  if price == old_price { return }

  known = @model.with_price(commitment, price)
  kept = repriced(@rules, known.upfront)
  completed = rescored(@completed, known)
  best = first_cheapest(completed, kept)
  proof cheapest_has_best_score(best, completed, known, kept)
  proof floors_follow_prices(@model, @rules, known, kept)

  // A rise makes no set cheaper and brings none within a budget, so it needs no check.
  if price < old_price
      and @last_lower_bound() is some(lower_bound)
      and bound.lower_bound(known, kept, best?.score) is some(least_cost)
      and least_cost < lower_bound {
    prove was.has_reached(lower_bound) and not is_floor(lower_bound, known, kept)
    fail :lower_bound_would_fall(Undercut { least_cost, lower_bound })
  }

  if @best is some(last) { @bookmark = Bookmark.new(@model, @rules, last.score) }
  proof if @bookmark is some(mark) { bookmark_stays_behind(mark, @model, @rules, known, kept) }
  @frontier.restart(known)
  (@model, @rules, @completed, @best) = (known, kept, completed, best)
}

// Returns the lower bound that propose gives, or else would have given when it last had one.
fn Planner.last_lower_bound(self) -> i128? {
  claim every cost: i128 {
    @has_reached(cost) == (result is some(found) and cost <= found)
  }

  proof cheapest_has_best_score(@best, @completed, @model, @rules)
  if @best is some(best) { return bound.lower_bound(@model, @rules, best.score) }
  (try @bookmark).lower_bound(@model, @rules)
}

fn rescored(completed: [Candidate], known: Model) -> List<Candidate> {
  claim result.size == completed.size and come_first_in(completed, result)
  claim every done in result {
    known.is_evaluated(done.set) and done.score == known.best_case(done.set)
  }

  completed.map(done => {
    score = known.reported_score(done.set) else panic("the set is complete")
    Candidate { set: done.set, score }
  })
}

fn first_cheapest(candidates: [Candidate], kept: [NamedRule]) -> Candidate? {
  claim is_first_cheapest(result, candidates, kept)

  var cheapest: Candidate? = none
  for candidate in candidates {
    if cheapest is some(found) and found.score <= candidate.score { continue }
    if is_allowed(candidate.set, kept) { cheapest = candidate }
  }

  cheapest
}

// Returns the names of the rules that a set breaks, in the order that they were added.
pub fn Planner.broken_rules(self, commitments: [Bool]) -> List<Text> fails WrongSize {
  claim terminates
  claim succeeds == (commitments.size == @model.size())
  claim if succeeds {
    result == @rules.filter(rule => not clears(commitments, rule.walls)).map(rule => rule.name)
  }

  if commitments.size != @model.size() {
    fail WrongSize { expected: @model.size(), given: commitments.size }
  }

  broken_by(commitments, @rules)
}

// Says why no set is left, or else that one is. It takes a search for each rule, but no solver.
pub fn Planner.why_no_set(self) -> Diagnosis {
  claim terminates
  claim blame.is_true_of(result, @model, @rules)

  if @best is not none { return :set_is_left }
  blame.diagnose(@model, @rules)
}

// Searches the cuts for the commitments that could cost least. This is the slow call, and it gives
// the same answer until there's another report, rule or price.
pub fn Planner.propose(self) -> Progress {
  claim terminates

  // A proposal obeys the rules and is neither fully evaluated nor known to fail. It has the least
  // estimate of such sets.
  claim if result.proposal is some(proposal) {
    @model.is_unsettled(proposal.commitments)
      and obeys(proposal.commitments, @rules)
      and every set: List<Bool> {
        if @model.is_unsettled(set) and obeys(set, @rules) {
          @model.least_score(proposal.commitments) <= @model.least_score(set)
        }
      }
  }

  claim if result.proposal is some(proposal) {
    @model.lacks_just(proposal.commitments, proposal.scenarios)
  }

  claim result.best?.commitments == @best?.set
  claim if result.best is some(best) { best.upfront_cost == @model.upfront.value(best.commitments) }

  // What's recommended was solved in every scenario, at these costs, and failed in none.
  claim if result.best is some(best) {
    best.scenario_costs.size == @model.scenarios.size
      and every scenario, known in @model.scenarios {
        known.costs.get(best.commitments) == best.scenario_costs[scenario]
          and not known.is_known_to_fail(best.commitments)
      }
  }

  // It's the cheapest of the sets that obey the rules and are fully evaluated.
  claim if result.best is some(best) { obeys(best.commitments, @rules) }
  claim every set: List<Bool> {
    if @model.is_evaluated(set) and obeys(set, @rules) {
      result.best is some(best) and @model.best_case(best.commitments) <= @model.best_case(set)
    }
  }

  claim if result.best is some(best) { best.has_right_bounds(@model, @rules) }
  claim if result.best is some(best) { best.lower_bound <= best.cost and best.gap >= 0 }
  claim if result.best is some(best) { (best.gap == 0) == (result.proposal is none) }

  // The planner gives up only if every set fails or breaks a rule.
  claim if result.proposal is none and result.best is none {
    every set: List<Bool> { not (@model.may_work(set) and obeys(set, @rules)) }
  }

  next = @frontier.most_promising(@model, @rules, @best?.score)
  Progress {
    proposal: next.map(candidate => @proposal_of(candidate.set)),
    best: @best.map(best => @recommendation_of(best, next?.score else best.score)),
  }
}

fn Planner.proposal_of(self, commitments: [Bool]) -> Proposal {
  Proposal { commitments, scenarios: @model.unsolved_scenarios(commitments) }
}

fn Planner.recommendation_of(self, best: Candidate, least_score: i128) -> Recommendation {
  Recommendation {
    commitments: best.set,
    upfront_cost: @model.upfront.at(best.set),
    scenario_costs: @model.reported_costs(best.set) else panic("the best set is fully evaluated"),
    cost: best.score.floor_div(@model.scale),
    lower_bound: least_score.floor_div(@model.scale),
    gap: (best.score - least_score + @model.scale - 1).floor_div(@model.scale),
  }
}

// Evaluates one proposal after another, by calling the solver with its commitments and a scenario.
// It stops when the search is over, when the gap is at most max_gap, or after max_proposals. If it
// stops early or fails, the planner keeps what it has learned, and another call carries on.
pub fn Planner.solve<E>(
  edit self,
  solver: fn([Bool], Size) -> Outcome fails E,
  max_gap: Int = 0,
  max_proposals: Size? = none,
) -> Progress fails Rejected | E {
  // It ends if each call of the solver does.
  claim terminates

  // It returns what propose would, so all that's claimed of that holds here.
  claim if succeeds { result == @propose() }

  // Whether or not it fails, it keeps what it knew and the solver's answers, and learns no more.
  // Each `except [solver]` lets a solver run a planner of its own.
  claim @model.extends(old @model) and @keeps_or_beats(old self)
  claim has_kept_consistent_answers(@model) except [solver]
  claim has_learned_only_answers(@model, old @model) except [solver]

  // It fails exactly if the solver does, or gives an answer that has to be rejected.
  claim if succeeds {
    has_kept_answers(@model) and ask never failed
  } else {
    is_solver_at_fault(@model)
  } except [solver]

  // It asks nothing that was answered or ruled out, whether before this call or during it.
  claim before ask(_, set, scenario) {
    (old @model).is_unsettled(set)
      and scenario < (old @model).scenarios.size
      and not (old @model).scenarios[scenario].costs.has(set)
  } except [solver]

  claim before ask(_, set, scenario) {
    every ask(_, asked, its_scenario) returned outcome {
      not outcome.excludes(asked, set) and (asked != set or its_scenario != scenario)
    }
  } except [solver]

  // It asks nothing about a set that breaks a rule.
  claim before ask(_, set, _) { obeys(set, old @rules) } except [solver]

  // It stops as soon as it reaches a limit or the end, and no sooner.
  claim if succeeds {
    result.is_close_enough(max_gap) or max_proposals == Planner.evaluate.calls.size
  } except [solver]

  claim before Planner.evaluate(planner, proposal, _) {
    progress = planner.propose()
    progress.proposal == proposal
      and not progress.is_close_enough(max_gap)
      and if max_proposals is some(limit) { Planner.evaluate.calls.size < limit } else { true }
  } except [solver]

  var evaluated = 0
  loop {
    invariant @model.extends(old @model) and @keeps_or_beats(old self)
    invariant has_kept_answers(@model) and ask never failed
    invariant has_learned_only_answers(@model, old @model)
    decreases unsettled_count(@model, [])
    invariant evaluated == Planner.evaluate.calls.size
    invariant if max_proposals is some(limit) { evaluated <= limit }

    progress = @propose()
    proposal = progress.proposal else return progress
    if progress.best is some(best) and best.gap <= max_gap { return progress }
    if max_proposals is some(limit) and evaluated >= limit { return progress }

    spec was = @model
    @evaluate(proposal, solver)
    proof fewer_are_unsettled(was, @model, [], proposal.commitments)
    evaluated += 1
  }
}

// Asks the solver about each scenario that a proposal lacks, until one fails.
fn Planner.evaluate<E>(edit self, proposal: Proposal, solver: fn([Bool], Size) -> Outcome fails E)
    fails Rejected | E {
  proved require @model.is_unsettled(proposal.commitments)
  proved require @model.lacks_just(proposal.commitments, proposal.scenarios)
  claim @model.extends(old @model) and @keeps_or_beats(old self)
  claim if succeeds { not @model.is_unsettled(proposal.commitments) }
  claim has_kept_consistent_answers(@model) except [solver]
  claim has_learned_only_answers(@model, old @model) except [solver]
  claim if succeeds {
    has_kept_answers(@model) and ask never failed
  } else {
    is_solver_at_fault(@model)
  } except [solver]

  claim before ask(_, set, scenario) {
    set == proposal.commitments
      and proposal.scenarios.has(scenario)
      and every ask(_, _, its_scenario) returned outcome {
        outcome is :solved(_, _) and its_scenario < scenario
      }
  } except [solver]

  for at, scenario in proposal.scenarios {
    invariant @model.extends(old @model) and @keeps_or_beats(old self)
    invariant has_kept_answers(@model) and ask never failed
    invariant has_learned_only_answers(@model, old @model)
    invariant every ask(_, _, its_scenario) returned outcome {
      outcome is :solved(_, _) and at > 0 and its_scenario <= proposal.scenarios[at - 1]
    }

    invariant every i in 0..at {
      @model.scenarios[proposal.scenarios[i]].costs.has(proposal.commitments)
    }

    outcome = ask(solver, proposal.commitments, scenario)
    @report(proposal.commitments, scenario, outcome)
    if outcome is :failed(_) { break }
  }
}

// Claims can't name a function parameter's calls, so every call of a solver has to go through here.
fn ask<E>(
  solver: fn([Bool], Size) -> Outcome fails E,
  commitments: [Bool],
  scenario: Size,
) -> Outcome fails E {
  solver(commitments, scenario)
}

// The terms that claims use.

// Whether each of the solver's answers so far is known in full.
spec fn has_kept_answers(known: Model) -> Bool {
  every ask(_, set, scenario) returned outcome { known.has_recorded(set, scenario, outcome) }
}

// Whether only an answer that contradicts what's known is missing.
spec fn has_kept_consistent_answers(known: Model) -> Bool {
  every ask(_, set, scenario) returned outcome {
    known.has_recorded(set, scenario, outcome)
      or not known.is_consistent_with(set, scenario, outcome)
  }
}

// Whether a set that could have these costs still could, unless an answer has said otherwise.
spec fn has_learned_only_answers(known: Model, earlier: Model) -> Bool {
  every rival: List<Bool> {
    every costs: List<Int> {
      not earlier.admits(rival, costs)
        or known.admits(rival, costs)
        or any ask(_, set, scenario) returned outcome {
          scenario < costs.size and not outcome.admits(set, rival, costs[scenario])
        }
    }
  }
}

// Whether the solver has failed, or one of its answers contradicts what's known.
spec fn is_solver_at_fault(known: Model) -> Bool {
  ask failed or any ask(_, set, scenario) returned outcome {
    not known.is_consistent_with(set, scenario, outcome)
  }
}

internal spec fn Progress.is_close_enough(self, max_gap: Int) -> Bool {
  @proposal is none or (@best is some(best) and best.gap <= max_gap)
}

// Whether this is the cheapest candidate that obeys the rules, and the first of those that tie.
spec fn is_first_cheapest(best: Candidate?, candidates: [Candidate], kept: [NamedRule]) -> Bool {
  found = best else return every other in candidates { not obeys(other.set, kept) }
  obeys(found.set, kept) and any at in 0..candidates.size {
    candidates[at] == found and every i, other in candidates {
      if obeys(other.set, kept) {
        found.score < other.score or (found.score == other.score and at <= i)
      }
    }
  }
}

// Whether the rules and the bookmark are the same, and the best set has only given way to a cheaper
// one.
internal spec fn Planner.keeps_or_beats(self, earlier: Planner) -> Bool {
  if @rules != earlier.rules or not earlier.completed.is_prefix_of(@completed) { return false }
  if not identical(@bookmark, earlier.bookmark) { return false }
  was = earlier.best else return true
  @best is some(now) and (now == was or now.score < was.score)
}

// Whether the later candidates begin with the earlier ones' sets, whatever their scores.
internal spec fn come_first_in(earlier: [Candidate], later: [Candidate]) -> Bool {
  earlier.size <= later.size and every i, done in earlier { later[i].set == done.set }
}

// Whether the lower bound is at least this, or else was when there last was one.
internal spec fn Planner.has_reached(self, cost: Int) -> Bool {
  if @best is not none { return is_floor(cost, @model, @rules) }
  @bookmark is some(mark) and mark.had_floor(cost)
}

// Whether the lower bound hasn't fallen.
internal spec fn Planner.keeps_bound_of(self, earlier: Planner) -> Bool {
  every cost: i128 {
    if earlier.has_reached(cost) { @has_reached(cost) }
  }
}

// Whether, if there's no best set now, the bound that prices are held to is just what it was.
spec fn Planner.holds_bound_in_a_spell(self, earlier: Planner) -> Bool {
  @best is not none or every cost: i128 { @has_reached(cost) == earlier.has_reached(cost) }
}

// Whether the cost, the lower bound and the gap come from a set that no other set could beat
// within the rules.
internal spec fn Recommendation.has_right_bounds(self, known: Model, kept: [NamedRule]) -> Bool {
  score = known.best_case(@commitments)
  @cost == score.floor_div(known.scale) and any lowest: List<Bool> {
    known.may_work(lowest)
      and obeys(lowest, kept)
      and (every set: List<Bool> {
        if known.may_work(set) and obeys(set, kept) {
          known.best_case(lowest) <= known.best_case(set)
        }
      })
      and @lower_bound == known.best_case(lowest).floor_div(known.scale)
      and @gap == (score - known.best_case(lowest)).ceil_div(known.scale)
  }
}
