// The README's trucks, with rules on them. These use the package as a caller would.
import ./helpers { all_sets }
import ./recourse { Cut, Outcome, Planner, Problem, Proposal, Recommendation, Rejected, WrongSize }

const fees = [100, 150, 260]
const tons = [20, 35, 50]
const demands = [30, 50, 90]
const a = 0
const b = 1
const c = 2

fn trucks(names: Str) -> List<Bool> { ["A", "B", "C"].map(name => names.contains(name)) }

fn tons_left(booked: [Bool], scenario: Size) -> Int {
  demands[scenario] - List.filled_by(3, truck => if booked[truck] { tons[truck] } else { 0 }).sum()
}

fn follow_up(booked: [Bool], scenario: Size) -> Outcome {
  left = tons_left(booked, scenario)
  if left <= 0 { return :solved(0, Cut { constant: 0, slopes: [0, 0, 0] }) }
  :solved(9 * left, Cut { constant: 9 * demands[scenario], slopes: tons.map(each => -9 * each) })
}

fn new_planner() -> Planner {
  Planner.new(Problem { upfront_costs: fees, scenario_count: 3, objective: :average })
}

fn Planner.report_in_full(edit self, booked: [Bool]) {
  for scenario in 0..3 { @report(booked, scenario, follow_up(booked, scenario)) }
}

fn Planner.recommended(self) -> Recommendation {
  @propose().best else panic("nothing is recommended")
}

test "a budget is inclusive, and the solver isn't asked about a set that's over it" {
  (budget, names, cost, later) = each((250, "AB", 355, [0, 0, 315]), (249, "B", 360, [0, 135, 495]))
  var planner = new_planner()
  planner.add_rule("budget", :budget(budget))
  progress = planner.solve((booked, scenario) => {
    expect not booked[c]
    follow_up(booked, scenario)
  })

  best = progress.best else panic("a set is within the budget")
  expect best.commitments == trucks(names) and best.cost == cost and best.scenario_costs == later
  expect best.gap == 0 and progress.proposal is none
}

test "a rule that's added after the end doesn't make the solver repeat itself" {
  var planner = new_planner(), asked = Set<(List<Bool>, Size)>()
  for (name, rule, names, cost) in [
    ("B needs C", recourse.Rule.needs(b, c), "C", 380),
    ("two", recourse.Rule.count([a, b, c], :exactly(2)), "AC", 420),
  ] {
    planner.add_rule(name, rule)
    progress = planner.solve((booked, scenario) => {
      expect not asked.has((booked, scenario))
      asked.add((booked, scenario))
      follow_up(booked, scenario)
    })

    expect progress.best?.commitments == trucks(names) and progress.best?.cost == cost
    expect progress.proposal is none
  }
}

test "the next best set takes over at once, and a refused rule changes nothing" {
  var planner = new_planner()
  for booked in all_sets(3) { planner.report_in_full(booked) }
  planner.add_rule("no B", :must_not_make(b))
  best = planner.recommended()
  expect planner.propose().proposal is none
  expect best.commitments == trucks("C") and best.cost == 380 and best.lower_bound == 380

  before = copy planner
  expect planner.add_rule("no B", :must_not_make(c)) fails :name_taken
  expect planner.add_rule("x", :total([1, 1], :at_most(0))) fails :wrong_number_of_amounts
  expect planner.add_rule("x", :total([1, 1, 1], :between(2, 1))) fails :least_exceeds_most
  expect planner.add_rule("x", :count([a, a], :at_most(1))) fails :repeated_commitment(0)
  expect planner.add_rule("x", :must_make(3)) fails :no_such_commitment(3)
  expect planner == before and planner.recommended() == best
}

test "the lower bound doesn't fall across a spell with no recommendation" {
  var planner = new_planner()
  planner.report_in_full(trucks("AB"))
  expect planner.recommended().cost == 355 and planner.recommended().lower_bound == 270

  planner.add_rule("no B", :must_not_make(b))
  expect planner.propose().best is none
  expect planner.propose().proposal == Proposal { commitments: trucks(""), scenarios: [0, 1, 2] }

  while planner.propose().proposal is some(next) {
    planner.report_in_full(next.commitments)
    expect planner.recommended().lower_bound >= 270
  }

  expect planner.recommended().commitments == trucks("C") and planner.recommended().cost == 380
}

test "a report on a set that breaks a rule is checked and learned from" {
  var planner = new_planner()
  planner.add_rule("budget", :budget(249))
  planner.report_in_full(trucks("AB"))
  expect planner.propose().best is none and planner.broken_rules(trucks("AB")) == ["budget"]

  flat = Cut { constant: 400, slopes: [0, 0, 0] }
  expect planner.report(trucks("B"), 2, :solved(495, flat)) fails Rejected {
    reason: :cut_exceeds_cost(excess),
    ..,
  }
    and excess.commitments == trucks("AB")
    and excess.cost == 315
}

test "of the sets that tie, the first to be completed takes over, and not the first begun" {
  var planner =
    Planner.new(Problem { upfront_costs: [0, 0, 0], scenario_count: 2, objective: :average })
  (first, second) = each(("A", "B"), ("B", "A"))
  vague = Cut { constant: 0, slopes: [0, 0, 0] }
  for (names, scenario) in [
    (second, 0),
    (first, 0),
    ("C", 0),
    ("C", 1),
    (first, 1),
    (second, 1),
    (first, 1),
  ] {
    planner.report(trucks(names), scenario, :solved(if names == "C" { 1 } else { 5 }, vague))
  }

  planner.add_rule("no C", :must_not_make(c))
  expect planner.recommended().commitments == trucks(first)
}

test "a set of the wrong size can't be checked against the rules, even if there are none" {
  size = Size(each(0, 2, 4))
  expect new_planner().broken_rules(List.filled(size, true)) fails WrongSize { expected: 3, given }
    and given == size
}

test "rules that conflict are blamed without a call of the solver" {
  var planner = new_planner()
  planner.add_rule("signed", :must_make(c))
  planner.add_rule("few", :count([a, b, c], :at_most(2)))
  planner.add_rule("budget", :budget(200))
  progress = planner.solve((_, _) => panic("the solver was called"))
  expect progress.best is none and progress.proposal is none
  expect planner.why_no_set() == :rules_conflict(["signed", "budget"])
  expect planner.broken_rules(trucks("AB")) == ["signed", "budget"]
  expect planner.broken_rules(trucks("ABC")) == ["few", "budget"]
}

fn carry_everything(booked: [Bool], scenario: Size) -> Outcome {
  if tons_left(booked, scenario) <= 0 { return :solved(0, Cut { constant: 0, slopes: [0, 0, 0] }) }
  :failed(Cut { constant: demands[scenario], slopes: tons.map(each => -each) })
}

test "a rule is blamed if the sets that obey it all fail" {
  var planner = new_planner()
  planner.add_rule("signed", :must_make(a))
  planner.add_rule("few", :count([a, b, c], :at_most(2)))
  expect planner.why_no_set() == :set_is_left
  progress = planner.solve(carry_everything)
  expect progress.best is none and progress.proposal is none
  expect planner.why_no_set() == :scenarios_fail(["few"])
}

test "a rule is blamed for breaking the only set that works, which is fully evaluated" {
  var planner = new_planner()
  expect planner.solve(carry_everything).best?.commitments == trucks("ABC")
  expect planner.why_no_set() == :set_is_left
  planner.add_rule("no B", :must_not_make(b))
  expect planner.why_no_set() == :scenarios_fail(["no B"])
}

test "no rule is blamed if the failures alone leave no set, unless the rules conflict" {
  var planner = new_planner()
  for at, booked in all_sets(3) { planner.report(booked, at % 3, :failed(none)) }
  expect planner.why_no_set() == :scenarios_fail([])
  planner.add_rule("signed", :must_make(a))
  expect planner.why_no_set() == :scenarios_fail([])
  planner.add_rule("too many", :count([a, b], :at_least(3)))
  expect planner.why_no_set() == :rules_conflict(["too many"])
}

test "a rule can ban just one set, whose failure is rejected since it was solved" {
  banned = each(all_sets(3))
  var planner = new_planner()
  planner.report_in_full(banned)
  expect planner.report(banned, 0, :failed(none)) fails Rejected { reason: :answer_changed, .. }

  amounts = banned.map(is_made => if is_made { 1 } else { -1 })
  planner.add_rule("not that one", :total(amounts, :at_most(banned.count(is_made => is_made) - 1)))
  expect planner.propose().best is none
  for set in all_sets(3) {
    expect planner.broken_rules(set).is_empty() == (set != banned)
  }
}
