# recourse

Commit now, adjust later. This Stet package chooses which capacities to reserve before you know
which of several scenarios will happen.

It proposes a set of yes-or-no commitments. Your own solver returns each scenario's follow-up cost
with a *cut*, which is a linear lower estimate of that cost for every other set too. The package
searches the cuts for its next proposal, so a lower bound rises and the best cost falls until they
meet. The method is known as Benders decomposition.

## Using it

Add it to your project with `stet add DIR planning/recourse`, where DIR is this folder.

```stet
import planning/recourse { Cut, Outcome, Planner, Problem }

// Three trucks can be booked now. Each ton that they can't carry will cost 9 on the day.
const fees = [100, 150, 260]
const tons = [20, 35, 50]
const demands = [30, 50, 90]

fn follow_up(booked: [Bool], scenario: Size) -> Outcome {
  var left = demands[scenario]
  for truck, is_booked in booked {
    if is_booked { left -= tons[truck] }
  }

  // Both cuts hold for any booking: it can't cost less than 0, or save more than 9 a ton.
  if left <= 0 { return :solved(0, Cut { constant: 0, slopes: [0, 0, 0] }) }
  :solved(9 * left, Cut { constant: 9 * demands[scenario], slopes: tons.map(each => -9 * each) })
}

fn main() {
  var planner = Planner.new(Problem { upfront_costs: fees, scenario_count: 3, objective: :average })
  best = planner.solve(follow_up).best else return Console.print("nothing works in every scenario")
  Console.print("{best.commitments} costs {best.cost}: {best.scenario_costs} later, gap {best.gap}")
}
```

That prints `[true, true, false] costs 355: [0, 0, 315] later, gap 0`. demo/main.stet is a fuller
example, with weights, scenarios that can fail, and the bounds closing in. Build and run it with
`stet build demo/main.stet -o tmp/demo && tmp/demo`.

| Call | What it does |
|-|-|
| `Planner.new(problem)` | Starts a search. The objective is `:average`, `:weighted_average(weights)` or `:worst_case`. |
| `solve(solver)` | Runs the whole loop. It stops early if you give it `max_gap:` or `max_proposals:`, and another call carries on. |
| `propose()` | Returns the next `proposal` and the `best` commitments so far, as `solve` does. With no proposal, the search is over. With neither, every set fails some scenario. |
| `report(commitments, scenario, outcome)` | Records one result, in any order, so that you can run the scenarios side by side or begin with a plan of your own. |
| `Cut.from_floats(constant, slopes)` | Rounds a cost's cut from a linear programming solver. It stays valid if you round costs to the nearest unit, and the errors in the cut and a cost add up to under a quarter of one. |
| `Cut.failure_from_floats(constant, slopes)` | Does the same for a failure's cut. It spares any set whose value is at most `tolerance:`, which is 1e-6 unless you give another. |

`best` has the `commitments`, their `upfront_cost`, their follow-up `scenario_costs`, their overall
`cost`, the `lower_bound` and the `gap`. An average `cost` and `lower_bound` are rounded down and
the gap is rounded up, so a gap of 0 means exactly optimal.

## What your solver returns

A cut's value for a set is its constant, plus the slope of each commitment that the set makes.

- `:solved(cost, cut)`. The cut mustn't exceed this scenario's cost for any set. It needn't be
  tight, but weaker cuts mean more proposals.
- `:failed(cut)`, if no follow-up is possible. The cut has to be positive for this set, and only for
  sets that fail this scenario, as demand minus capacity is.
- `:failed(none)`, which rules out just this set.

**Don't make a failure's cut with `Cut.from_floats`.** It rounds to whole units, so a cut such as
`0.5, [-0.3, -0.4]` ends up positive for no set, and the report is rejected. `failure_from_floats`
scales the cut up first. Its tolerance has to be above your solver's error, or a set that works may
be ruled out. It also has to be below the failed set's value, or the report is rejected, so give
`:failed(none)` for a set that only just fails. Here "only just" includes rounding, which can take
2e-12 of the cut's largest number, times the number of commitments plus 2.

**With `Cut.from_floats`, give `solve` a `max_gap`** of the number of commitments plus 1. Rounding
can leave a cut that far below its cost, so a smaller gap is only reached by evaluating every set
that comes that close to the best. With 40 identical capacities, that can be over 1e11 sets.

Costs are any Ints, and are compared exactly, so use a small unit such as cents. A report that
contradicts itself or an earlier one fails with `Rejected`, which says why. A cut that's only wrong
about sets that are never reported can't be caught, and may hide the best one.

## Speed

The search for a proposal is exact, so it can take time exponential in the number of commitments,
and `max_proposals` doesn't limit a single search. These are the times to reach a gap of 0 in
bench/main.stet, which sites depots, on one core.

| Commitments | Scenarios | Average | Worst case | Memory |
|-:|-:|-:|-:|-:|
| 30 | 50 | 0.04 s | 0.05 s | under 20 MB |
| 50 | 50 | 0.7 s | 0.4 s | under 20 MB |
| 100 | 20 | 8 s | 26 s | under 20 MB |
| 30 | 1,000 | 3 s | 0.2 s | under 20 MB |
| 30 | 10,000 | 72 s | 2 s | 170 MB |

You can use a huge number for a penalty, a forbidden commitment or an unlimited capacity. Memory can
grow with the square of the commitments: covering one demand from 1,000 of them takes 22 MB, and
from 10,000 it takes 1.9 GB.

## What's proved

The claims are in recourse.stet, proved.stet and cut.stet. These hold after any calls of `report`
and `solve`, in any order, for what `propose` or `solve` returns.

- A fully evaluated set is never proposed again. A proposal lists just the scenarios that it lacks.
- A set whose failure was accepted is never recommended or proposed, and nor is a set for which that
  failure's cut is positive.
- The recommended set is the cheapest of those solved in every scenario, and comes with its upfront
  cost and the costs that were reported for it. A set that only ties with it doesn't replace it.
- The lower bound never falls and the best cost never rises, even if your cuts are invalid.
- A cut that exceeds a cost observed in its scenario is rejected, and so is a cost below an accepted
  cut. A report is rejected only if it doesn't fit the problem, or contradicts itself or an earlier
  one, and then nothing changes.
- Every accepted answer and cut is kept, however many there are. A set's estimate in a scenario is
  the highest of the cuts accepted there, or the lowest Int if that's higher.
- Each proposal has the least estimate of the sets that are neither fully evaluated nor ruled out.
- If your reports are true, no set that works costs less than the lower bound or saves more than
  the gap, and the search doesn't end without a recommendation. The gap is 0 exactly when it ends.

These hold for `solve`, whatever your solver answers, and even if it fails.

- It never asks a question that has been answered, or asks about a set that's known to fail.
- It stops when the search is over or it reaches `max_gap` or `max_proposals`, and not before or
  after. It then returns what `propose` would.
- It fails exactly if your solver fails or gives an answer that has to be rejected. The planner
  keeps what it knew and every other answer, and learns nothing else.
- If your answers are true and some set works, a new planner's `solve` with no `max_proposals`
  recommends a set that's within `max_gap` of the best.

Also:

- `report` and `propose` always come to an end, and so does `solve` if your solver's calls do.
- `Planner.new` refuses a problem exactly if it has no scenarios, or its weights are all 0 or aren't
  one for each scenario.
- `Cut.from_floats` rounds each number down, or else up by no more than an equal share of a quarter
  of a unit. It accepts any numbers from -9e18 to 9e18.

### Where the proofs stop

- They don't rule out a panic, and don't say how long a call takes. Sums are 128 bits wide, and are
  checked for overflow at run time. So are indexes, and the depth of the search.
- Floats guide the search. The proofs hold whatever they advise, so that the advice is good is only
  tested.

### Only tested

- That a cut from `Cut.from_floats` stays valid as a whole, with thousands of numbers or huge ones.
- `Cut.failure_from_floats`, in units from 1e-12 to 1e12, against the sets that really fail.
- That a `Rejected` names the right report and gives a true reason, and which `InvalidProblem` you
  get.
- That calls don't panic, even with costs and weights at the ends of their ranges.
- That easy problems stay quick with 100,000 scenarios, or with a few numbers of up to 2^60 among
  small ones (scale.tests).

The tests also compare whole runs with trying every set, and with a plain planner that works
straight from the reports, some of which are wrong (plain.tests).
