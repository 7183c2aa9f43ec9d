# Reviews

## 2027-01-08, after `change_price` was added

I found no wrong answer or lost data. I found three ordinary problems that take minutes where
milliseconds would do.

From a separate caller, I ran 150,000 random sessions of rules, prices and `solve` against trying
every set. They had up to 9 commitments, ties, failures, weights of 0 and 2^32 - 1, and prices at
the ends of Int. None panicked, repeated a question or gave a wrong bound. I timed ten kinds of
fleet of 100 trucks, with and without a budget and a new price, and random fleets of up to 10,000.
I also tried the gaps that are listed last.

### Bugs
Each uses the README's `follow_up`, where a ton left over costs 9, and `:average`. Trucks are
numbered i from 0. The right costs come from a table of the least fee for each total of tons, which
took 0.1 s for all three. README.md warns that a search can be exponential, but these are like none
of its examples of that.

1. **Under a budget, changing one price by 1 makes `solve` or `change_price` hang.**
   - Input: 50 trucks carry `10 + 2 * (i % 26)` tons, at a fee of 5 a ton. The demands are 1000,
     1500 and 2000. Add `:budget(2005)`, and `solve`, which ends at 11,900 in 2 ms. Then call
     `change_price(0, 51)`, up from 50, and `solve` again.
   - Right: 11,900 with a gap of 0, about as fast. With a budget of 2000, it takes under 1 ms.
   - Seen: that `solve` hadn't returned after 300 s. Nor had it after 150 s with `max_gap: 100`, or
     with the price changed before the first `solve`.
   - With `change_price(0, 49)`, that call itself hadn't returned after 300 s. By README.md, it
     should be refused, since a set then costs 11,899.
2. **With no rules, trucks that are priced by the ton hang on a demand that they can't meet
   exactly.**
   - Input: 100 trucks carry `20 + 10 * (i % 7)` tons, at a fee of 5 a ton. There's one scenario,
     with a demand of 2005. Call `solve`.
   - Right: 10,045, for 2000 tons and 5 left over. A demand of 2000 or 2010 takes 0.4 ms.
   - Seen: it hadn't returned after 300 s, nor after 100 s with `max_gap: 100`. A comment in
     advisor.tests knows of this, and picks its demands to avoid it.
3. **Trucks of one size take minutes, unless you add a rule that rules nothing out.**
   - Input: 100 trucks carry 35 tons each, at fees of `100 + i`. There's one scenario, with a demand
     of 2120, and no rules. Call `solve`.
   - Right: the 61 cheapest, at 7,930. With `:budget(1_000_000)` added, that takes 0.3 ms.
   - Seen: the same answer after 145 s. With 50 such trucks and a demand of 1070, it took 9 s.

### For the owner to decide
README.md or NOTES.md names each of these, but they could hurt a user. A, B and C are the README's
trucks.

1. **Ordinary price cuts are refused, so a typo can't be undone** (the open question in NOTES.md).
   End the search at 355, and change A to 1000 by mistake. Changing it straight back to 100 is
   refused, as the bound "would fall from 360 to 355", and B alone stays recommended at 360. A quote
   of 99 for A is refused too, although the ticket allows any price at any time. The way out is a
   new planner, which needs your own record of every report, since a planner can't list them.
2. **A price cut can be refused although no set would really cost less than the bound.** Report just
   the set of A and B, for a bound of 270. B at 104 is refused, though the cheapest set would cost
   309.
3. **One wrong cut can block a planner for good.** Report no trucks in scenario 0, at 270, with a
   cut that's 270 for every set. Every `solve` then asks about all three trucks in that scenario,
   and rejects the true answer. With slopes of `[1000, -315, -450]`, nothing is rejected, and the
   search ends at 360 with a gap of 0, where 355 is best.
4. **A set that's later reported to fail stays recommended.** That report is rejected, so you have
   to ban the set by a rule. You settled this in the ticket on rules.
5. **Cuts from floats can waste thousands of the solver's calls at the default `max_gap`.** With 40
   capacities at 100 each, and `Cut.from_floats` of 6050 less 300.5 for each, the gap was still 10
   after 2,000 calls. With `max_gap: 41`, the same cost took 3.
6. **A budget can make a very large fleet impractical.** With 5,000 random trucks, `solve` took
   0.7 s. With a budget of 150,000, it hadn't returned after 250 s. With 2,000 and a budget of
   60,000, it took 0.6 s.

## 2027-01-08, a second look at the same code

I found no wrong answer, lost data or panic. I found four more kinds of easy problem that take
minutes. The code hasn't changed, so the three bugs above are still open.

I looked where the first review didn't. From a separate caller, I timed failures with and without
cuts, weak cuts, the same problem in other units and weights, the worst case, penalties of up to
1e15, free and negative fees, chains of `:needs`, the demo's kind of problem with 100 plants, and up
to 20,000 commitments. I checked 100,000 random problems whose cuts came from `from_floats` and
`failure_from_floats` against trying every set, and none was rejected or had a wrong bound. I also
read the messages of eight bad reports, which were right.

### Bugs
Trucks are numbered i from 0. *Mixed* trucks have a fee of `100 + 37 * i % 160`, and carry
`20 + 7 * i % 31` tons. Unless it says otherwise, the objective is `:average`, there are no rules,
the solver is the README's `follow_up`, and the call is `solve`. The right costs come from a table
of the least fee for each total of tons, or from plain arithmetic. Four runs shared four cores.

1. **A dozen or so commitments take minutes if the solver gives `:failed(none)` or weak cuts.**
   README.md allows both, and says only that weaker cuts mean more proposals. But the solver here
   answers at once, and the time goes on the planner's own work.
   - Input: 14 mixed trucks, and one scenario. A set that carries under 350 tons is `:failed(none)`,
     and any other is solved at 0, with a cut of all zeros.
   - Right: 1,669, within seconds, since there are only 16,384 sets. With a failure's cut, problems
     of this kind take under 1 ms.
   - Seen: 1,669 after 119 s. With 15 trucks and 380 tons (1,830), it hadn't returned after 300 s.
   - Nor had it with just 12 mixed trucks, demands of 100, 200 and 400, and the usual cut of a
     solver that has no prices to give: the constant is the cost, and the slope is 0 for a booked
     truck and minus the cost for any other. That has 4,096 sets, and the best costs 1,629.
2. **Multiplying every weight by the same number turns 0.2 ms into a hang.**
   - Input: 40 mixed trucks, with the fees and the 9 a ton both multiplied by 10,000,000, as for
     contracts of 10 to 26 million counted in cents. The demands are 350, 700 and 1400. One
     `:count` rule allows at most 13 of the 40. The objective is
     `:weighted_average([1_000_000_000, 2_000_000_000, 1_000_000_000])`.
   - Right: 47,250,000,000. The weights `[1, 2, 1]` mean the same, and give that in 0.2 ms.
   - Seen: it hadn't returned after 300 s. Problems like it with failures' cuts and no rule stall
     too, though I only gave those 8 s.
3. **Thirty trucks with one flat fee hang, unless that fee is tiny.** This and the next are like the
   first review's third bug, in that a budget that rules nothing out makes them quick.
   - Input: 30 trucks carry `300 + i` tons, at 150 each. There's one scenario. A set that carries
     under 4,720 tons fails, with the cut of demand minus capacity, and any other is solved at 0.
   - Right: any 15 that carry enough, at 2,250. With every fee at 1, or with `:budget(1_000_000)`,
     that takes under 0.2 ms.
   - Seen: it hadn't returned after 300 s.
4. **A few thousand identical trucks take minutes if the demand isn't a whole number of loads.**
   - Input: 3,000 trucks carry 35 tons each, at 150. There's one scenario, with a demand of 52,510.
   - Right: 1,500 trucks, at 225,090. That takes 0.1 s with `:budget(1_000_000_000)`, and so does a
     demand of 52,500 without it.
   - Seen: it hadn't returned after 300 s. With 500 trucks and a demand of 8,760, it took 2.6 s.

### For the owner to decide
README.md or NOTES.md covers each of these, but they could hurt a user. A and B are the README's
first two trucks.

1. **An unlimited capacity makes `solve` fail if failures' cuts come from floats.** Add a fourth
   truck of 1e13 tons to the README's, for 1000, and require 50 tons by `failure_from_floats`. The
   true report that A alone fails, by 30 tons, is rejected. At 1e12, the search ends at 250.
   README.md gives the rounding limit, but under "Speed" it invites a huge number for just this.
2. **Whether a new quote is accepted depends on the order that you enter it in.** End the README's
   search at 355, and take quotes of 90 for A and 200 for B. A's is refused if it comes first, and
   accepted if it comes second. There's no way to give several prices at once.
3. **Small plans that have nothing to do with each other take minutes in one planner.** Twenty
   copies of the README's problem, each with its own three trucks and three scenarios, and 180 a ton
   left over, took 227 s to reach 20 times 355. One copy takes 0.1 ms. Twelve copies that share the
   three scenarios, with their costs and cuts added up, hadn't returned after 300 s.
4. **How a rule is put can matter 10,000-fold.** Take 100 mixed trucks and a demand of 3,500, and
   allow one truck from each five in a row. As 20 `:count` rules that takes 1 ms, and as 200 rules
   of "not both of these" it takes 10 s.
