# recourse

Commit now, adjust later. This Stet package chooses which capacities to reserve before you know
which of several scenarios will happen.

It proposes a set of yes-or-no commitments. Your own solver returns each scenario's follow-up cost
with a *cut*, which is a linear lower estimate of that cost for every other set too. The package
searches the cuts for its next proposal, so a lower bound rises and the best cost falls until they
meet. The method is known as Benders decomposition.

## Using it

Add it to your project with `stet add DIR planning/recourse`, where DIR is this folder.

```stet
import planning/recourse { Cut, Outcome, Planner, Problem }

// Three trucks can be booked now. Each ton that they can't carry will cost 9 on the day.
const fees = [100, 150, 260]
const tons = [20, 35, 50]
const demands = [30, 50, 90]

fn follow_up(booked: [Bool], scenario: Size) -> Outcome {
  var left = demands[scenario]
  for truck, is_booked in booked {
    if is_booked { left -= tons[truck] }
  }

  // Both cuts hold for any booking: it can't cost less than 0, or save more than 9 a ton.
  if left <= 0 { return :solved(0, Cut { constant: 0, slopes: [0, 0, 0] }) }
  :solved(9 * left, Cut { constant: 9 * demands[scenario], slopes: tons.map(each => -9 * each) })
}

fn main() {
  var planner = Planner.new(Problem { upfront_costs: fees, scenario_count: 3, objective: :average })
  best = planner.solve(follow_up).best else return Console.print("nothing works in every scenario")
  Console.print("{best.commitments} costs {best.cost}: {best.scenario_costs} later, gap {best.gap}")
}
```

That prints `[true, true, false] costs 355: [0, 0, 315] later, gap 0`. demo/main.stet is a fuller
example, with weights, scenarios that can fail, and the bounds closing in. Build and run it with
`stet build demo/main.stet -o tmp/demo && tmp/demo`.

| Call | What it does |
|-|-|
| `Planner.new(problem)` | Starts a search. The objective is `:average`, `:weighted_average(weights)` or `:worst_case`. |
| `solve(solver)` | Runs the whole loop. It stops early if you give it `max_gap:` or `max_proposals:`, and another call carries on. |
| `propose()` | Returns the next `proposal` and the `best` commitments so far, as `solve` does. With no proposal, the search is over. With neither, every set fails some scenario. |
| `report(commitments, scenario, outcome)` | Records one result, in any order, so that you can run the scenarios side by side or begin with a plan of your own. |
| `Cut.from_floats(constant, slopes)` | Rounds a cut from a linear programming solver, so that it stays valid. |

`best` has the `commitments`, their `upfront_cost`, their follow-up `scenario_costs`, their overall
`cost`, the `lower_bound` and the `gap`. An average `cost` and `lower_bound` are rounded down and
the gap is rounded up, so a gap of 0 means exactly optimal.

## What your solver returns

A cut's value for a set is its constant, plus the slope of each commitment that the set makes.

- `:solved(cost, cut)`. The cut mustn't exceed this scenario's cost for any set. It needn't be
  tight, but weaker cuts mean more proposals.
- `:failed(cut)`, if no follow-up is possible. The cut has to be positive for this set, and only for
  sets that fail this scenario, as demand minus capacity is.
- `:failed(none)`, which rules out just this set.

Costs are any Ints, and are compared exactly, so use a small unit such as cents. A report that
contradicts itself or an earlier one fails with `Rejected`, which says why. A cut that's only wrong
about sets that are never reported can't be caught, and may hide the best one.

## Speed

The search for a proposal is exact, so it can take time exponential in the number of commitments,
and `max_proposals` doesn't limit a single search. These are the times to reach a gap of 0 in
bench/main.stet, which sites depots, on one core.

| Commitments | Scenarios | Average | Worst case | Memory |
|-:|-:|-:|-:|-:|
| 30 | 50 | 0.04 s | 0.04 s | under 20 MB |
| 50 | 50 | 0.5 s | 0.2 s | under 20 MB |
| 100 | 20 | 7 s | 15 s | under 20 MB |
| 30 | 1,000 | 2 s | 0.1 s | under 20 MB |
| 30 | 10,000 | 68 s | 3 s | 170 MB |

## What's proved

These hold for `report` and `propose`, after any reports in any order. The claims are in
recourse.stet and proved.stet.

- A fully evaluated set is never proposed again.
- A set whose failure was accepted is never recommended or proposed.
- The recommended set is the cheapest of those solved in every scenario, and comes with the costs
  that were reported for it.
- The lower bound never falls and the best cost never rises, even if your cuts are invalid.
- A cut that exceeds a cost observed in its scenario is rejected. A report is rejected only if it
  doesn't fit the problem, or contradicts itself or an earlier one, and then nothing changes.
- Each proposal has the least estimate of the sets that are neither fully evaluated nor ruled out.
- If your reports are true, no set that works costs less than the lower bound or saves more than
  the gap, and the search doesn't end without a recommendation. The gap is 0 exactly when it ends.

Only tested: the loop in `solve`, `Cut.from_floats`, a recommendation's `upfront_cost`, a proposal's
list of scenarios, which problems `Planner.new` refuses, and that calls end without a panic. The
tests compare whole runs with trying every set. Sums are 128 bits wide, and are checked for overflow
at run time. Floats guide the search, but the proofs hold whatever they advise.
