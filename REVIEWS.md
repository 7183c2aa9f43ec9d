# Reviews

## 2027-01-08, after `change_price` was added

I found no wrong answer or lost data. I found three ordinary problems that take minutes where
milliseconds would do.

From a separate caller, I ran 150,000 random sessions of rules, prices and `solve` against trying
every set. They had up to 9 commitments, ties, failures, weights of 0 and 2^32 - 1, and prices at
the ends of Int. None panicked, repeated a question or gave a wrong bound. I timed ten kinds of
fleet of 100 trucks, with and without a budget and a new price, and random fleets of up to 10,000.
I also tried the gaps that are listed last.

### Bugs
Each uses the README's `follow_up`, where a ton left over costs 9, and `:average`. Trucks are
numbered i from 0. The right costs come from a table of the least fee for each total of tons, which
took 0.1 s for all three. README.md warns that a search can be exponential, but these are like none
of its examples of that.

1. **Under a budget, changing one price by 1 makes `solve` or `change_price` hang.**
   - Input: 50 trucks carry `10 + 2 * (i % 26)` tons, at a fee of 5 a ton. The demands are 1000,
     1500 and 2000. Add `:budget(2005)`, and `solve`, which ends at 11,900 in 2 ms. Then call
     `change_price(0, 51)`, up from 50, and `solve` again.
   - Right: 11,900 with a gap of 0, about as fast. With a budget of 2000, it takes under 1 ms.
   - Seen: that `solve` hadn't returned after 300 s. Nor had it after 150 s with `max_gap: 100`, or
     with the price changed before the first `solve`.
   - With `change_price(0, 49)`, that call itself hadn't returned after 300 s. By README.md, it
     should be refused, since a set then costs 11,899.
2. **With no rules, trucks that are priced by the ton hang on a demand that they can't meet
   exactly.**
   - Input: 100 trucks carry `20 + 10 * (i % 7)` tons, at a fee of 5 a ton. There's one scenario,
     with a demand of 2005. Call `solve`.
   - Right: 10,045, for 2000 tons and 5 left over. A demand of 2000 or 2010 takes 0.4 ms.
   - Seen: it hadn't returned after 300 s, nor after 100 s with `max_gap: 100`. A comment in
     advisor.tests knows of this, and picks its demands to avoid it.
3. **Trucks of one size take minutes, unless you add a rule that rules nothing out.**
   - Input: 100 trucks carry 35 tons each, at fees of `100 + i`. There's one scenario, with a demand
     of 2120, and no rules. Call `solve`.
   - Right: the 61 cheapest, at 7,930. With `:budget(1_000_000)` added, that takes 0.3 ms.
   - Seen: the same answer after 145 s. With 50 such trucks and a demand of 1070, it took 9 s.

### For the owner to decide
README.md or NOTES.md names each of these, but they could hurt a user. A, B and C are the README's
trucks.

1. **Ordinary price cuts are refused, so a typo can't be undone** (the open question in NOTES.md).
   End the search at 355, and change A to 1000 by mistake. Changing it straight back to 100 is
   refused, as the bound "would fall from 360 to 355", and B alone stays recommended at 360. A quote
   of 99 for A is refused too, although the ticket allows any price at any time. The way out is a
   new planner, which needs your own record of every report, since a planner can't list them.
2. **A price cut can be refused although no set would really cost less than the bound.** Report just
   the set of A and B, for a bound of 270. B at 104 is refused, though the cheapest set would cost
   309.
3. **One wrong cut can block a planner for good.** Report no trucks in scenario 0, at 270, with a
   cut that's 270 for every set. Every `solve` then asks about all three trucks in that scenario,
   and rejects the true answer. With slopes of `[1000, -315, -450]`, nothing is rejected, and the
   search ends at 360 with a gap of 0, where 355 is best.
4. **A set that's later reported to fail stays recommended.** That report is rejected, so you have
   to ban the set by a rule. You settled this in the ticket on rules.
5. **Cuts from floats can waste thousands of the solver's calls at the default `max_gap`.** With 40
   capacities at 100 each, and `Cut.from_floats` of 6050 less 300.5 for each, the gap was still 10
   after 2,000 calls. With `max_gap: 41`, the same cost took 3.
6. **A budget can make a very large fleet impractical.** With 5,000 random trucks, `solve` took
   0.7 s. With a budget of 150,000, it hadn't returned after 250 s. With 2,000 and a budget of
   60,000, it took 0.6 s.
