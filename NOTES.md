# Notes

## Open questions
- **What if a cut is only shown to be wrong later?** The spec rejects a cut that exceeds a cost
  already observed, but a new cost can also fall below a cut that was already accepted. The lower
  bound may rest on that cut, and it may not fall. So the new report is rejected, with a reason that
  blames an earlier cut. The planner keeps that cut, and may go on proposing the same set. The
  caller has to mend their solver and start a new planner, to which they can repeat their good
  reports. The alternative is to drop the cut, and let the lower bound fall.
- **What if a set is reported as solved in a scenario, and later as failing it?** One of the two is
  wrong. The second is rejected and the first stands, so that set can still be recommended. The
  alternative is to let the failure win, which suits "never recommended" better, but the best cost
  could then rise.
- **May a failure come with a cut?** The spec doesn't say. Without one, failing sets can only be
  ruled out one at a time, so a failure may carry a cut that is positive only where the scenario
  fails. It is checked against the other reports as any cut is.
- **Should a cut be able to hold fractions?** Its numbers are whole, so one that's made from floats
  is a little loose, and a gap of 0 then takes an evaluation of every set that ties with the best.
  README.md says which `max_gap` avoids that. The alternative is to give `Cut` a denominator.

## Rules that must always hold
1. I'm never asked about a set of commitments that I've already evaluated in every scenario.
2. I'm never recommended commitments that failed a scenario, or weren't tried in all of them.
3. The lower bound never falls.
4. A cut that exceeds a cost that I've reported is rejected, and a rejected report changes nothing.
5. If my cuts are valid, no commitments cost less than the lower bound. So the gap is never
   understated, and the search never ends while something better is left.
6. I'm recommended the cheapest set that I've fully evaluated, with the costs that I reported.
7. An answer or a cut that was accepted is never forgotten, even if `solve` then fails.
8. Turning my solver's floats into a cut never lifts it above a cost or rules out a set that works,
   as long as my solver's error is within the stated limit.

## Other rules
- Of two fully evaluated sets that cost the same, the one that was completed first is recommended.
- A set whose estimate only ties with the best cost isn't proposed.
- A partly evaluated set may be proposed again, for just the scenarios that it lacks.
- An answer may be repeated, to add another cut, but a different answer is rejected.
- Once a set fails a scenario, `solve` doesn't ask about its other scenarios.
- A scenario with a weight of 0 adds no cost, but a set still mustn't fail it.
- A problem needs a scenario, and a weighted one needs a weight above 0. It may have no commitments.
- There's no lower bound or gap until some set has been solved in every scenario.
