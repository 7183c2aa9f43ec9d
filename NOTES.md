# Notes

## Open questions
None.

## Rules that must always hold
1. An answer, a cut or a rule that was accepted is never forgotten, even if `solve` then fails or I
   add a rule or change a price. So I'm never asked about a set that I've evaluated in every
   scenario, and my solver is never asked what it has already answered.
2. I'm recommended the cheapest set that was solved in every scenario and that obeys my rules, at
   today's prices and with the costs that I reported. So it has failed no scenario, and only a new
   rule or price can raise the best cost.
3. A set that breaks a rule is never proposed, put to my solver or recommended. A ready-made budget
   counts today's prices, whenever it was added.
4. The lower bound never falls, even across a spell with no recommendation. A price cut that would
   lower it is refused.
5. If my cuts are valid, no set that obeys my rules costs less than the lower bound. So the gap is
   never understated, and the search never ends while something better is left. Each proposal has
   the least estimate, however it was found.
6. A cut that exceeds a cost that I've reported is rejected.
7. A report, a rule or a price that's refused changes nothing.
8. Turning my solver's floats into a cut never lifts it above a cost or rules out a set that works,
   as long as my solver's error is within the stated limit.
9. The rules that are blamed really leave no set, and each is needed for that.

## Other rules
- A problem may have no commitments.
- A scenario with a weight of 0 adds no cost, but a set still mustn't fail it.
- A cut's numbers are whole.
- A set whose estimate only ties with the best cost isn't proposed.
- An answer may be repeated, to add another cut, but a different answer is rejected. So a set that
  was solved in a scenario can still be recommended after I report that it fails there.
- If a cost is rejected for being below an accepted cut, the planner keeps that cut, and may go on
  proposing the same set. To be rid of a wrong cut, I repeat my good reports to a new planner.
- A report on a set that breaks a rule is checked and learned from like any other.
- "A needs A" names a commitment twice, so it's refused.
- Any text is a rule's name, even an empty one, and names are compared exactly.
- A price cut is judged against the last lower bound that `propose` would have given, whether or not
  I asked for it. That bound is rounded down, so a fall within the same whole unit is accepted. The
  check goes by estimates, so it may refuse a price although no set really costs less than the
  bound.
