# recourse

This Stet package helps you to commit now and adjust later. It chooses which capacities to reserve,
such as trucks, depots or power plants, before you know which of several scenarios will happen. It
finds the choice that costs least on average, or in the worst case.

You supply a *solver*, which is a function that says what a set of yes-or-no commitments would cost
to follow up in one scenario. With that cost it returns a *cut*, which is a linear lower estimate of
the cost for every other set too. The package proposes a set, learns from your solver's answers, and
searches the cuts for its next proposal. A lower bound rises and the best cost falls until they
meet. The method is known as Benders decomposition.

It's proved that if your solver's answers are true, a planner's first full search recommends the
cheapest set that works and obeys your rules. How long that takes is only tested. "What's proved"
and "Speed" have the details.

## A first plan

In an empty folder, create a program and add this package to it. Replace DIR with the path of the
folder that holds this README.

```sh
stet new . tool empty
stet add DIR planning/recourse
```

Replace src/main.stet with this program.

```stet
import planning/recourse { Cut, Outcome, Planner, Problem }

// Three trucks can be booked now. Each ton that they can't carry will cost 9 on the day.
const fees = [100, 150, 260]
const tons = [20, 35, 50]
const demands = [30, 50, 90]

fn follow_up(booked: [Bool], scenario: Size) -> Outcome {
  var left = demands[scenario]
  for truck, is_booked in booked {
    if is_booked { left -= tons[truck] }
  }

  // Both cuts hold for any booking: it can't cost less than 0, or save more than 9 a ton.
  if left <= 0 { return :solved(0, Cut { constant: 0, slopes: [0, 0, 0] }) }
  :solved(9 * left, Cut { constant: 9 * demands[scenario], slopes: tons.map(each => -9 * each) })
}

fn main() {
  var planner = Planner.new(Problem { upfront_costs: fees, scenario_count: 3, objective: :average })
  best = planner.solve(follow_up).best else return Console.print("nothing works in every scenario")
  Console.print("{best.commitments} costs {best.cost}: {best.scenario_costs} later, gap {best.gap}")
}
```

Then run it.

```sh
stet run
```

It prints this line.

```text
[true, true, false] costs 355: [0, 0, 315] later, gap 0
```

So it's best to book the first two trucks, for 250. They leave 315 to pay on the day if the demand
is 90 tons, and nothing otherwise, which makes 355 on average. The gap of 0 says that no other
booking is cheaper.

demo/main.stet is a fuller example, with weights, scenarios that can fail, and the bounds closing
in. To see it, run `stet run demo/main.stet` in this package's folder.

## The calls

| Call | What it does |
|-|-|
| `Planner.new(problem)` | Starts a search. The objective is `:average`, `:weighted_average(weights)` or `:worst_case`. |
| `solve(solver)` | Runs the whole loop. It stops early if you give it `max_gap:` or `max_proposals:`, and another call carries on. |
| `propose()` | Returns the next `proposal` and the `best` commitments so far, as `solve` does. With no proposal, the search is over. With neither, every set breaks a rule or fails some scenario. |
| `report(commitments, scenario, outcome)` | Records one result, in any order, so that you can run the scenarios side by side or begin with a plan of your own. |
| `add_rule(name, rule)` | Adds a rule for good, before the search, partway or after its end. |
| `change_price(commitment, price)` | Gives a commitment a new upfront cost, at any of those times, unless the lower bound would fall. |
| `broken_rules(commitments)` | Returns the names of the rules that a set breaks, in the order added. A set of the wrong size fails with `WrongSize`. |
| `why_no_set()` | Says which rules are to blame when no set is left. |
| `Cut.from_floats(constant, slopes)` | Rounds a cost's cut from a linear programming solver. It stays valid if you round costs to the nearest unit, and the errors in the cut and a cost add up to under a quarter of one. |
| `Cut.failure_from_floats(constant, slopes)` | Does the same for a failure's cut. It spares any set whose value is at most `tolerance:`, which is 1e-6 unless you give another. |

`best` has the `commitments`, their `upfront_cost`, their follow-up `scenario_costs`, their overall
`cost`, the `lower_bound` and the `gap`. An average `cost` and `lower_bound` are rounded down and
the gap is rounded up, so a gap of 0 means exactly optimal. There's no `best`, and so no lower bound
or gap, until some set that obeys the rules has been solved in every scenario.

## Rules

Rules limit the sets that are proposed, put to your solver and recommended. The lower bound and the
gap concern only those sets too. To try some, give the first program this `main`.

```stet
fn main() {
  var planner = Planner.new(Problem { upfront_costs: fees, scenario_count: 3, objective: :average })
  planner.add_rule("second needs third", :needs(1, 2))
  if planner.solve(follow_up).best is some(best) { Console.print("{best.commitments} {best.cost}") }

  // Every answer and cut is kept, so the solver isn't asked anything twice.
  planner.add_rule("two trucks", :count([0, 1, 2], :exactly(2)))
  if planner.solve(follow_up).best is some(best) { Console.print("{best.commitments} {best.cost}") }

  planner.add_rule("budget", :budget(300))
  match planner.why_no_set() {
    :set_is_left => Console.print("carry on")
    :rules_conflict(names) => Console.print("these conflict: {names.join(", ")}")
    :scenarios_fail(names) => Console.print("what these allow fails: {names.join(", ")}")
  }
}
```

That prints `[false, false, true] 380`, then `[true, false, true] 420`, and then
`these conflict: second needs third, two trucks, budget`.

| Rule | A set obeys it if |
|-|-|
| `:budget(most)` | its upfront costs, at today's prices, add up to no more than this. |
| `:count(commitments, limits)` | the number of these that it makes is within the limits. |
| `:needs(a, b)` | it makes b, or doesn't make a. |
| `:must_make(a)`, `:must_not_make(a)` | it makes a, or doesn't. |
| `:total(amounts, limits)` | the amounts of the commitments that it makes add up to within the limits. There's one amount for each commitment. |

Commitments are numbered from 0. The limits are `:at_least(n)`, `:at_most(n)`, `:exactly(n)` or
`:between(least, most)`, and are inclusive. Amounts and limits are any Ints, and totals are exact.
A rule fails with `InvalidRule`, and changes nothing, if its name is taken, it has the wrong number
of amounts, its least exceeds its most, or it names a commitment that doesn't exist, or one twice.

If the recommended set breaks a new rule, the cheapest fully evaluated set that obeys them all takes
its place. If there's none, there's no `best` until there is one. You may still `report` on a set
that breaks a rule, such as last year's plan.

`why_no_set` never calls your solver. `:rules_conflict` names rules that leave no set, whatever the
scenarios. Otherwise `:scenarios_fail` names rules that leave none together with the failures that
you've reported, or no rules if those failures alone leave none. Without any one rule in either
list, the rest would leave a set.

**To ban just one set,** give an amount of 1 to each commitment that it makes and -1 to the others.
Only that set reaches the highest total. Use this if a set that you reported as solved turns out to
fail, since that failure would be rejected.

```stet
amounts = banned.map(is_made => if is_made { 1 } else { -1 })
planner.add_rule("not that one", :total(amounts, :at_most(banned.count(is_made => is_made) - 1)))
```

## Correcting a price

A new price keeps every answer, cut and rule. From then on, the proposal, the recommendation and the
gap go by it. So does every `:budget`, while a `:total` keeps the amounts that you gave it.

```stet
fn main() {
  var planner = Planner.new(Problem { upfront_costs: fees, scenario_count: 3, objective: :average })
  planner.add_rule("budget", :budget(250))
  if planner.solve(follow_up).best is some(best) { Console.print("{best.commitments} {best.cost}") }

  // A new quote for the first truck puts those two over the budget.
  planner.change_price(0, 101)
  if planner.solve(follow_up).best is some(best) { Console.print("{best.commitments} {best.cost}") }

  planner.change_price(1, 140) catch reason { Console.print("refused: {reason}") }
}
```

That prints `[true, true, false] 355`, then `[false, true, false] 360`, and then
`refused: the lower bound would fall from 360 to 346`.

A search that had ended carries on if another set could now be better. Like a new rule, a new price
may raise the best cost, or leave no `best`.

**A price cut is refused if the lower bound would fall.** That's when some set that obeys the rules
and isn't known to fail could then cost less than the last lower bound, even one from before a spell
with no `best`. A set that isn't fully evaluated counts at its estimate. So once the search has
ended, you can't cut the price of a commitment that's recommended: for that, start a new planner and
repeat your reports. A rise is always accepted, and so is any price until there has been a set to
recommend. A refused price, or one for a commitment that doesn't exist, fails with `InvalidPrice`
and changes nothing.

**A mistyped rise can't always be undone.** End the trucks' search at 355, and change the first fee
to 1000 by mistake. The lower bound rises to 360, so going back to 100 is refused. Check a price
before you enter it, or keep a copy of the planner.

**The order of two quotes can decide whether both are accepted.** Once that search has ended at 355,
a quote of 90 for the first truck is refused, but it's accepted after a quote of 200 for the second.

## What your solver returns

A cut's value for a set is its constant, plus the slope of each commitment that the set makes.

- `:solved(cost, cut)`. The cut mustn't exceed this scenario's cost for any set. It needn't be
  tight, but weaker cuts mean more proposals.
- `:failed(cut)`, if no follow-up is possible. The cut has to be positive for this set, and only for
  sets that fail this scenario, as demand minus capacity is.
- `:failed(none)`, which rules out just this set.

**Don't make a failure's cut with `Cut.from_floats`.** It rounds to whole units, so a cut such as
`0.5, [-0.3, -0.4]` ends up positive for no set, and the report is rejected. `failure_from_floats`
scales the cut up first. Its tolerance has to be above your solver's error, or a set that works may
be ruled out. It also has to be below the failed set's value, or the report is rejected, so give
`:failed(none)` for a set that only just fails. Here "only just" includes rounding, which can take
2e-12 of the cut's largest number, times the number of commitments plus 2.

**With `Cut.from_floats`, give `solve` a `max_gap`** of the number of commitments plus 1. Rounding
can leave a cut that far below its cost, so a smaller gap is only reached by evaluating every set
that comes that close to the best. With 40 identical capacities, that can be over 1e11 sets.

Costs are any Ints, and are compared exactly, so use a small unit such as cents. A report that
contradicts itself or an earlier one fails with `Rejected`, which says why. A cut that's only wrong
about sets that are never reported can't be caught, and may hide the best one.

## Speed

The search for a proposal is exact, so it can take time exponential in the number of commitments,
and `max_proposals` doesn't limit a single search. The times here are for one core, and for a
program from `stet build`, since `stet run` doesn't optimize.

### What's quick

Problems like the trucks', in which each commitment has a size and a fee, mostly take under a tenth
of a second. That holds with or without a budget and new prices, for each of these kinds.

- There are 100 trucks, which have one size, a few sizes or one fee, or are priced by the ton. They
  needn't be able to meet a demand exactly.
- Those trucks, or mixed ones, have weights in parts per billion and fees in cents.
- The trucks come from a price list of up to 20 models and 20 of each, perhaps with discounts or a
  few rules.
- There are up to 300 trucks of four sizes, and each has its own fee.
- There are 100 trucks and three dozen of the usual rules. `why_no_set` is as quick there.

If the cuts all differ, as they do for the depots in bench/main.stet, 50 commitments and 50
scenarios take under a second. With 30 commitments, 1,000 scenarios take a few seconds, and 10,000
can take over a minute.

A solver with little to say is fine for a small problem. Fourteen trucks whose failures have no cuts
take under a tenth of a second, and twelve with weak cuts take a second, although each needs over
10,000 questions.

### What can be slow

These kinds of problem can take minutes, or far longer.

- There are about 100 commitments or more, and their cuts all differ.
- Many commitments have fees that go by their size, and the scenarios disagree about the sizes. It's
  the same if there are two unrelated series of sizes, such as multiples of 25 tons and multiples of
  9, or if the sizes are large and have no common step, such as weights to the gram.
- A fleet is priced only roughly by the ton, as in a price list whose rates are all within a few
  percent. This is rarely slow, and then mostly under rules or with huge costs and weights.
- Trucks are priced by the ton, and fitting a budget comes down to a billionth of a fee.
- There are thousands of mixed trucks, above all under a budget.
- The solver has little to say, and there are about 15 commitments or more with weak cuts, or 25
  with failures that have no cuts. Each one more can double the questions, and every cut is checked
  against every cost. Beyond about 20 commitments, a few thousand questions can be too many if a
  rule asks for at least so many commitments.
- The rules pose a puzzle, such as many `:exactly` rules on lists that overlap, a conflict that
  comes down to odd and even, or amounts that are all huge and nearly equal. One `:count` rule is
  far quicker than a rule against each pair.
- One planner holds many small plans that have nothing to do with each other. Give each its own.

`why_no_set` makes a search for each rule, so it's slow with thousands of them, as when you've
banned 5,000 sets. Checking a price cut against a lower bound takes two searches.

### Huge numbers

You can use a huge number for a penalty, a forbidden commitment or an unlimited capacity, and the
search stays quick. **But don't give one to `Cut.failure_from_floats`,** whose rounding goes by the
cut's largest number. With a constant of 10 and slopes of -1e13 and -4, its cut is positive for no
set, so the report is rejected. Give that capacity as no more than the demand, or build the `Cut`
from whole numbers.

### Memory

The depots take under 20 MB with up to 1,000 scenarios, and 170 MB with 10,000. Three things can
take much more.

- `Planner.new` takes memory for each scenario, about 290 MB for a million with three commitments.
  An absurd count, such as 1e12, runs out of memory, and isn't refused as an `InvalidProblem`.
- Memory can grow with the square of the commitments. Covering one demand from 10,000 of them takes
  up to 1.9 GB.
- `change_price` works on a copy of what the planner knows, so it can briefly triple the memory.

## What's proved

Stet proves the claims in recourse.stet, proved.stet and cut.stet for every input. The first of them
are about what `propose` or `solve` returns, and hold after any calls of `report`, `add_rule`,
`change_price` and `solve`, in any order. Costs and budgets are at today's prices, which are the
last ones that were accepted.

- A set that breaks a rule is never proposed or recommended. So the recommended upfront cost is
  never over a budget.
- A fully evaluated set is never proposed again. A proposal lists just the scenarios that it lacks.
- A set whose failure was accepted is never recommended or proposed, and nor is a set for which that
  failure's cut is positive.
- The recommended set is the cheapest of those that obey the rules and were solved in every
  scenario, and the first completed if several tie. It comes with its upfront cost and the costs
  that were reported for it.
- The lower bound never falls, even if your cuts are invalid or there's no recommendation for a
  while. Each price cut is checked against this, and is refused if the bound would fall.
- The best cost only rises if a price changes, or the recommended set breaks a new rule. That too
  holds if your cuts are invalid.
- A cut that exceeds a cost observed in its scenario is rejected, and so is a cost below an accepted
  cut. A report is rejected only if it doesn't fit the problem, or contradicts itself or an earlier
  one, and then nothing changes.
- Every accepted answer and cut is kept, however many there are. A set's estimate in a scenario is
  the highest of the cuts accepted there, or the lowest Int if that's higher.
- Each proposal has the least estimate of the sets that obey the rules, and are neither fully
  evaluated nor known to fail.
- If your reports are true, no set that works and obeys the rules costs less than the lower bound or
  saves more than the gap. If there's such a set at all, the search can't end without a
  recommendation.
- The gap is 0 exactly when the search is over.

These hold for `solve`, whatever your solver answers, and even if it fails.

- It never repeats a question whose answer was accepted. If the answer was rejected, the next
  `solve` may ask again.
- It never asks about a set that breaks a rule or is known to fail.
- It stops when the search is over or it reaches `max_gap` or `max_proposals`, and not before or
  after. It then returns what `propose` would.
- It fails exactly if your solver fails or gives an answer that has to be rejected. The planner
  keeps what it knew and every other answer, and learns nothing else.
- If your answers are true and some set works and obeys the rules, `solve` with no `max_proposals`
  recommends a set that's within `max_gap` of the best. That's proved for a planner's first `solve`,
  after any rules, prices and true reports.

These hold for the other calls.

- `add_rule` refuses a rule for just the reasons under "Rules", and then nothing changes. Otherwise
  the rule is kept for good, along with every answer and cut, and means exactly what the table says.
- `change_price` refuses a price exactly if there's no such commitment, or the lower bound would
  fall. It never refuses a rise. A refused price changes nothing, and nor does the one that a
  commitment already has. Otherwise just that price changes, and every answer, cut and rule is kept.
- `broken_rules` names just the rules that a set breaks, in order, and refuses just a set of the
  wrong size.
- `why_no_set` gives the right one of its three answers. The rules that it blames are in order,
  really leave no set, and are each needed for that.
- No call on a planner loops forever, unless your solver does.
- `Planner.new` refuses a problem exactly if it has no scenarios, or its weights are all 0 or aren't
  one for each scenario.
- `Cut.from_floats` rounds each number down, or else up by no more than an equal share of a quarter
  of a unit. It accepts any numbers from -9e18 to 9e18.

### Where the proofs stop

- They don't say how long a call takes. "Speed" lists the kinds of problem that can take minutes.
- They don't rule out a panic. Sums are 128 bits wide, and are checked for overflow at run time. So
  are indexes, and the depth of the search. A planner can also run out of memory.
- Floats and heuristics guide the search. Poor guidance can make it slow, but can't make it wrong.

### What's only tested

- A cut from `Cut.from_floats` stays valid as a whole, with thousands of numbers or huge ones.
- A cut from `Cut.failure_from_floats` rules out just the sets that really fail, in units from 1e-12
  to 1e12.
- A `Rejected` names the right report and gives a true reason. An `InvalidProblem`, `InvalidRule` or
  `InvalidPrice` is the right one, and has the right numbers.
- Calls don't panic, even with costs and weights at the ends of their ranges.
- Some easy problems stay quick with 100,000 scenarios, or with a few numbers of up to 2^60 among
  small ones (scale.tests).
- The fleets that "Speed" calls quick are solved in good time (fleets.tests and usual_rules.tests).
  Only price lists and fleets of four sizes are timed in a built program (test/price_lists.sh).

The tests also compare whole runs with trying every set, and with a plain planner that works
straight from the prices, the rules and the reports, some of which are wrong (plain.tests).

To check all this, run `stet prove --thorough` and then `stet test --thorough --scripts` in this
package's folder. NOTES.md lists the rules that any change has to keep.
