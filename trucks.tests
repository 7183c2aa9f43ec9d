// The README's trucks, with rules and new prices. These use the package as a caller would.
import ./bench/fleet { Fleet }
import ./callers { Questions, recommended }
import ./helpers { all_sets }
import ./recourse {
  Cut, Outcome, Planner, Problem, Proposal, Recommendation, Rejected, Undercut, WrongSize,
}

const abc = Fleet { fees: [100, 150, 260], tons: [20, 35, 50], demands: [30, 50, 90] }
const a = 0
const b = 1
const c = 2

fn trucks(names: Str) -> List<Bool> { ["A", "B", "C"].map(name => names.contains(name)) }

fn Planner.report_in_full(edit self, booked: [Bool]) {
  for scenario in 0..3 { @report(booked, scenario, abc.follow_up(booked, scenario)) }
}

// A solver for which nothing may be left over.
fn carry_everything(booked: [Bool], scenario: Size) -> Outcome {
  Fleet { ..abc, least_tons: abc.demands[scenario] }.follow_up(booked, scenario)
}

// Runs the search to its end, and checks which trucks it recommends and what they cost.
fn Planner.expect_to_end_with(edit self, names: Str, cost: Int) {
  _ = @solve((booked, scenario) => abc.follow_up(booked, scenario))
  @expect_ended_with(names, cost)
}

fn Planner.expect_ended_with(self, names: Str, cost: Int) {
  best = recommended(self)
  expect best.commitments == trucks(names) and best.cost == cost
  expect best.lower_bound == cost and best.gap == 0 and @propose().proposal is none
}

fn fully_reported_planner() -> Planner {
  var planner = abc.planner()
  for booked in all_sets(3) { planner.report_in_full(booked) }
  planner
}

fn Planner.expect_refusal(edit self, truck: Int, price: Int, expected: Undercut) {
  before = copy self
  expect @change_price(truck, price) fails :lower_bound_would_fall(given) and given == expected
  expect self == before
}

// Tests of rules.

test "a budget is inclusive, and the solver isn't asked about a set that's over it" {
  (budget, names, cost, later) = each((250, "AB", 355, [0, 0, 315]), (249, "B", 360, [0, 135, 495]))
  var planner = abc.planner()
  planner.add_rule("budget", :budget(budget))
  progress = planner.solve((booked, scenario) => {
    expect not booked[c]
    abc.follow_up(booked, scenario)
  })

  best = progress.best else panic("a set is within the budget")
  expect best.commitments == trucks(names) and best.cost == cost and best.scenario_costs == later
  expect best.gap == 0 and progress.proposal is none
}

test "a rule on the booked tons leaves only three questions to ask" {
  var planner = abc.planner(), questions = 0
  planner.add_rule("tons", :total(abc.tons, :between(56, 84)))
  _ = planner.solve((booked, scenario) => {
    questions += 1
    abc.follow_up(booked, scenario)
  })

  planner.expect_ended_with("AC", 420)
  expect questions == 3
}

test "a rule that's added after the end doesn't make the solver repeat itself" {
  var planner = abc.planner(), questions = Questions.new()
  for (name, rule, names, cost) in [
    ("B needs C", recourse.Rule.needs(b, c), "C", 380),
    ("two", recourse.Rule.count([a, b, c], :exactly(2)), "AC", 420),
  ] {
    planner.add_rule(name, rule)
    progress = planner.solve((booked, scenario) => {
      questions.expect_new(booked, scenario)
      abc.follow_up(booked, scenario)
    })

    expect progress.best?.commitments == trucks(names) and progress.best?.cost == cost
    expect progress.proposal is none
  }
}

test "the next best set takes over at once, and a refused rule changes nothing" {
  var planner = abc.planner()
  for booked in all_sets(3) { planner.report_in_full(booked) }
  planner.add_rule("no B", :must_not_make(b))
  best = recommended(planner)
  expect planner.propose().proposal is none
  expect best.commitments == trucks("C") and best.cost == 380 and best.lower_bound == 380

  before = copy planner
  expect planner.add_rule("no B", :must_not_make(c)) fails :name_taken
  expect planner.add_rule("x", :total([1, 1], :at_most(0))) fails :wrong_number_of_amounts
  expect planner.add_rule("x", :total([1, 1, 1], :between(2, 1))) fails :least_exceeds_most
  expect planner.add_rule("x", :count([a, a], :at_most(1))) fails :repeated_commitment(0)
  expect planner.add_rule("x", :must_make(3)) fails :no_such_commitment(3)
  expect planner == before and recommended(planner) == best
}

test "the lower bound doesn't fall across a spell with no recommendation" {
  var planner = abc.planner()
  planner.report_in_full(trucks("AB"))
  expect recommended(planner).cost == 355 and recommended(planner).lower_bound == 270

  planner.add_rule("no B", :must_not_make(b))
  expect planner.propose().best is none
  expect planner.propose().proposal == Proposal { commitments: trucks(""), scenarios: [0, 1, 2] }

  while planner.propose().proposal is some(next) {
    planner.report_in_full(next.commitments)
    expect recommended(planner).lower_bound >= 270
  }

  expect recommended(planner).commitments == trucks("C") and recommended(planner).cost == 380
}

test "a report on a set that breaks a rule is checked and learned from" {
  var planner = abc.planner()
  planner.add_rule("budget", :budget(249))
  planner.report_in_full(trucks("AB"))
  expect planner.propose().best is none and planner.broken_rules(trucks("AB")) == ["budget"]

  flat = Cut { constant: 400, slopes: [0, 0, 0] }
  expect planner.report(trucks("B"), 2, :solved(495, flat)) fails Rejected {
    reason: :cut_exceeds_cost(excess),
    ..,
  }
    and excess.commitments == trucks("AB")
    and excess.cost == 315
}

test "of the sets that tie, the first to be completed takes over, and not the first begun" {
  var planner =
    Planner.new(Problem { upfront_costs: [0, 0, 0], scenario_count: 2, objective: :average })
  (first, second) = each(("A", "B"), ("B", "A"))
  vague = Cut { constant: 0, slopes: [0, 0, 0] }
  for (names, scenario) in [
    (second, 0),
    (first, 0),
    ("C", 0),
    ("C", 1),
    (first, 1),
    (second, 1),
    (first, 1),
  ] {
    planner.report(trucks(names), scenario, :solved(if names == "C" { 1 } else { 5 }, vague))
  }

  planner.add_rule("no C", :must_not_make(c))
  expect recommended(planner).commitments == trucks(first)
}

test "a rule's name may be empty, or differ from another's only by a capital" {
  var planner = abc.planner()
  planner.add_rule("Budget", :budget(300))
  planner.add_rule("budget", :budget(200))
  planner.add_rule("", :must_not_make(a))
  expect planner.broken_rules(trucks("AC")) == ["Budget", "budget", ""]
  expect planner.broken_rules(trucks("C")) == ["budget"]
  planner.expect_to_end_with("B", 360)
}

test "a set of the wrong size can't be checked against the rules, even if there are none" {
  size = Size(each(0, 2, 4))
  expect abc.planner().broken_rules(List.filled(size, true)) fails WrongSize { expected: 3, given }
    and given == size
}

test "rules that conflict are blamed without a call of the solver" {
  var planner = abc.planner()
  planner.add_rule("signed", :must_make(c))
  planner.add_rule("few", :count([a, b, c], :at_most(2)))
  planner.add_rule("budget", :budget(200))
  progress = planner.solve((_, _) => panic("the solver was called"))
  expect progress.best is none and progress.proposal is none
  expect planner.why_no_set() == :rules_conflict(["signed", "budget"])
  expect planner.broken_rules(trucks("AB")) == ["signed", "budget"]
  expect planner.broken_rules(trucks("ABC")) == ["few", "budget"]
}

test "a rule is blamed if the sets that obey it all fail" {
  var planner = abc.planner()
  planner.add_rule("signed", :must_make(a))
  planner.add_rule("few", :count([a, b, c], :at_most(2)))
  expect planner.why_no_set() == :set_is_left
  progress = planner.solve(carry_everything)
  expect progress.best is none and progress.proposal is none
  expect planner.why_no_set() == :scenarios_fail(["few"])
}

test "a rule is blamed for breaking the only set that works, which is fully evaluated" {
  var planner = abc.planner()
  expect planner.solve(carry_everything).best?.commitments == trucks("ABC")
  expect planner.why_no_set() == :set_is_left
  planner.add_rule("no B", :must_not_make(b))
  expect planner.why_no_set() == :scenarios_fail(["no B"])
}

test "no rule is blamed if the failures alone leave no set, unless the rules conflict" {
  var planner = abc.planner()
  for at, booked in all_sets(3) { planner.report(booked, at % 3, :failed(none)) }
  expect planner.why_no_set() == :scenarios_fail([])
  planner.add_rule("signed", :must_make(a))
  expect planner.why_no_set() == :scenarios_fail([])
  planner.add_rule("too many", :count([a, b], :at_least(3)))
  expect planner.why_no_set() == :rules_conflict(["too many"])
}

test "a rule can ban just one set, whose failure is rejected since it was solved" {
  banned = each(all_sets(3))
  var planner = abc.planner()
  planner.report_in_full(banned)
  expect planner.report(banned, 0, :failed(none)) fails Rejected { reason: :answer_changed, .. }

  amounts = banned.map(is_made => if is_made { 1 } else { -1 })
  planner.add_rule("not that one", :total(amounts, :at_most(banned.count(is_made => is_made) - 1)))
  expect planner.propose().best is none
  for set in all_sets(3) {
    expect planner.broken_rules(set).is_empty() == (set != banned)
  }
}

// Tests of new prices.

test "a price can be cut before any report" {
  var planner = abc.planner()
  planner.change_price(c, 200)
  planner.expect_to_end_with("C", 320)
  expect recommended(planner).upfront_cost == 200
}

test "a search that had ended carries on at a new price, and the solver doesn't repeat itself" {
  var planner = abc.planner(), questions = Questions.new()
  for (price, names, cost) in [(100, "AB", 355), (110, "B", 360)] {
    planner.change_price(a, price)
    _ = planner.solve((booked, scenario) => {
      questions.expect_new(booked, scenario)
      abc.follow_up(booked, scenario)
    })

    planner.expect_ended_with(names, cost)
  }
}

test "for the worst case, a search ends with the large trucks, and carries on at a new price" {
  var planner = Fleet { ..abc, objective: :worst_case }.planner()
  planner.expect_to_end_with("BC", 455)
  expect recommended(planner).scenario_costs == [0, 0, 45]
  planner.change_price(c, 380)
  planner.expect_to_end_with("AB", 565)
}

test "a new price counts at once, and a refused or repeated one changes nothing" {
  var planner = fully_reported_planner()
  planner.change_price(b, 180)
  planner.expect_ended_with("C", 380)

  before = copy planner
  missing = each(3, -1, Int.min_value(), Int.max_value())
  expect planner.change_price(missing, 180) fails :no_such_commitment(named) and named == missing
  expect planner == before
  planner.change_price(b, 180)
  expect planner == before
  planner.expect_ended_with("C", 380)
}

test "a set that isn't recommended takes over later at its new price" {
  var planner = fully_reported_planner()
  planner.change_price(c, 250)
  planner.expect_ended_with("AB", 355)
  planner.add_rule("no B", :must_not_make(b))
  planner.expect_ended_with("C", 370)
}

test "of the sets that tie at a new price, the first to be completed wins" {
  (first, second, upfront_cost) = each(("B", "AB", 150), ("AB", "B", 255))
  var planner = abc.planner()
  planner.report_in_full(trucks(first))
  planner.report_in_full(trucks(second))
  expect recommended(planner).commitments == trucks("AB") and recommended(planner).cost == 355

  planner.change_price(a, 105)
  best = recommended(planner)
  expect best.commitments == trucks(first) and best.cost == 360
  expect best.upfront_cost == upfront_cost
}

test "a budget counts a new price, and a rule with its own amounts doesn't" {
  is_ready_made = each(true, false)
  var planner = abc.planner()
  planner.add_rule(
    "budget",
    if is_ready_made { :budget(250) } else { :total(abc.fees, :at_most(250)) },
  )
  planner.expect_to_end_with("AB", 355)
  planner.change_price(a, 101)
  if is_ready_made {
    expect planner.broken_rules(trucks("AB")) == ["budget"]
    planner.expect_to_end_with("B", 360)
  } else {
    expect planner.broken_rules(trucks("AB")).is_empty()
    planner.expect_to_end_with("AB", 356)
  }
}

test "a budget that's added after a new price counts it too" {
  var planner = abc.planner()
  planner.change_price(a, 101)
  planner.add_rule("budget", :budget(250))
  planner.expect_to_end_with("B", 360)
}

test "a negative price makes room in a budget" {
  var planner = abc.planner()
  planner.add_rule("budget", :budget(50))
  planner.change_price(b, -50)
  planner.expect_to_end_with("AB", 155)
  expect recommended(planner).upfront_cost == 50
}

test "a new price can end a conflict among the rules, or begin one" {
  var planner = abc.planner()
  planner.add_rule("signed", :must_make(c))
  planner.add_rule("budget", :budget(200))
  expect planner.why_no_set() == :rules_conflict(["signed", "budget"])

  for _ in 0..2 {
    planner.change_price(c, 200)
    expect planner.why_no_set() == :set_is_left
    planner.expect_to_end_with("C", 320)

    planner.change_price(c, 201)
    expect planner.propose().proposal is none and planner.propose().best is none
    expect planner.why_no_set() == :rules_conflict(["signed", "budget"])
  }
}

test "a price can be cut as far as the lower bound, and no further" {
  var planner = if each(true, false) { fully_reported_planner() } else { abc.planner() }
  planner.expect_to_end_with("AB", 355)
  planner.expect_refusal(a, 99, Undercut { least_cost: 354, lower_bound: 355 })
  planner.expect_refusal(c, 234, Undercut { least_cost: 354, lower_bound: 355 })
  planner.change_price(c, 235)
  planner.expect_ended_with("AB", 355)
}

test "a price cut is accepted if the lower bound only falls within the same whole unit" {
  var planner = Fleet { ..abc, objective: :weighted_average([2, 1, 1]) }.planner()
  for booked in all_sets(3) { planner.report_in_full(booked) }

  // B costs 307.5.
  planner.expect_ended_with("B", 307)
  planner.expect_refusal(c, 216, Undercut { least_cost: 306, lower_bound: 307 })
  planner.change_price(c, 217)
  planner.expect_ended_with("C", 307)
}

test "a mistyped rise can't always be undone" {
  var planner = abc.planner()
  planner.expect_to_end_with("AB", 355)
  planner.change_price(a, 1000)
  planner.expect_refusal(a, 100, Undercut { least_cost: 355, lower_bound: 360 })
}

test "the order of two quotes can decide whether both are accepted" {
  var planner = abc.planner()
  planner.expect_to_end_with("AB", 355)
  planner.expect_refusal(a, 90, Undercut { least_cost: 345, lower_bound: 355 })
  planner.change_price(b, 200)
  expect planner.change_price(a, 90) succeeds
}

test "a price cut is refused if it brings a set that's below the lower bound within a budget" {
  var planner = abc.planner()
  planner.add_rule("budget", :budget(248))
  planner.expect_to_end_with("B", 360)
  planner.change_price(a, 99)

  // A and B haven't been evaluated, so they count at their estimate of 248 + (0 - 45 + 315) / 3.
  planner.expect_refusal(a, 98, Undercut { least_cost: 338, lower_bound: 360 })
}

test "a price cut can't lower the bound across a spell with no recommendation" {
  var planner = abc.planner()
  planner.add_rule("signed", :must_make(c))
  planner.add_rule("budget", :budget(260))
  planner.expect_to_end_with("C", 380)
  if each(true, false) {
    planner.change_price(c, 300)
  } else {
    planner.add_rule("less", :budget(259))
  }

  planner.change_price(c, 280)
  expect planner.propose().best is none
  planner.expect_refusal(c, 259, Undercut { least_cost: 379, lower_bound: 380 })
}

test "what's learned during a spell with no recommendation doesn't count against a price cut" {
  var planner = abc.planner()
  planner.report_in_full(trucks("AB"))
  expect recommended(planner).lower_bound == 270
  planner.add_rule("signed", :must_make(c))
  for names in ["", "A", "B"] { planner.report_in_full(trucks(names)) }
  expect planner.propose().best is none

  planner.expect_refusal(c, 149, Undercut { least_cost: 269, lower_bound: 270 })
  planner.change_price(c, 150)
  planner.expect_to_end_with("C", 270)
}

test "a copy of a planner goes its own way" {
  var original = abc.planner()
  original.expect_to_end_with("AB", 355)
  var spare = copy original
  original.change_price(a, 1000)
  original.expect_to_end_with("B", 360)

  spare.expect_ended_with("AB", 355)
  spare.change_price(a, 101)
  spare.expect_to_end_with("AB", 356)
}
