# Notes

## Open questions
None.

## Rules that must always hold
1. I'm never asked about a set of commitments that I've already evaluated in every scenario.
2. I'm never recommended commitments that failed a scenario, or weren't tried in all of them.
3. The lower bound never falls, even across a spell with no recommendation. A price cut that would
   lower it is refused.
4. A cut that exceeds a cost that I've reported is rejected, and a rejected report changes nothing.
5. If my cuts are valid, no set that obeys my rules costs less than the lower bound. So the gap is
   never understated, and the search never ends while something better is left. Each proposal has
   the least estimate, however it was found.
6. I'm recommended the cheapest set that I've fully evaluated and that obeys my rules, at today's
   prices and with the costs that I reported. Only a new rule or price can raise the best cost.
7. An answer, a cut or a rule that was accepted is never forgotten, even if `solve` then fails or I
   add a rule or change a price. So my solver is never asked what it has already answered. A refused
   rule or price changes nothing.
8. Turning my solver's floats into a cut never lifts it above a cost or rules out a set that works,
   as long as my solver's error is within the stated limit.
9. A set that breaks a rule is never proposed, put to my solver or recommended. A ready-made budget
   counts today's prices, whenever it was added.
10. The rules that are blamed really leave no set, and each is needed for that.

## Other rules
- Of two fully evaluated sets that obey the rules and cost the same, the one that was completed
  first is recommended.
- A set whose estimate only ties with the best cost isn't proposed.
- A partly evaluated set may be proposed again, for just the scenarios that it lacks.
- An answer may be repeated, to add another cut, but a different answer is rejected.
- Once a set fails a scenario, `solve` doesn't ask about its other scenarios.
- A scenario with a weight of 0 adds no cost, but a set still mustn't fail it.
- A problem needs a scenario, and a weighted one needs a weight above 0. It may have no commitments.
- There's no lower bound or gap unless some set that obeys the rules has been solved in every
  scenario.
- A cost below an accepted cut is rejected. The planner keeps that cut, and may go on proposing the
  same set. To be rid of a wrong cut, I start a new planner and repeat my good reports.
- A failure of a set that was solved in that scenario is rejected, and the set can still be
  recommended. A rule can ban just that set.
- A failure may carry a cut, which is checked against the other reports as any cut is.
- A cut's numbers are whole.
- A report on a set that breaks a rule is checked and learned from like any other.
- A rule that merely leaves no set is accepted, such as "at least 3" of two commitments.
- "A needs A" names a commitment twice, so it's refused.
- Any text is a rule's name, and names are compared exactly. A refused rule doesn't take its name.
- If the rules conflict, that's the answer to why no set is left, even if every set fails as well.
- A price cut is judged against the last lower bound that `propose` would have given, whether or not
  I asked for it. That bound is rounded down, so a fall within the same whole unit is accepted.
- A set that isn't fully evaluated counts at its estimate there, so a price cut may be refused
  although no set really costs less than the bound.
