# Notes

## Open questions about the spec
None.

## Rules that must always hold
1. I only order whole packs, and never more than a quote has in stock.
2. All that I need, with its waste allowance, arrives by its deadline, or I'm told exactly how much is short and when.
3. I'm never told of a shortage while stock that I could have used is left unbought, or in a match group that one supplier could have covered. Stock that rule 4 bars isn't stock that I could have used.
4. Materials that have to match come from one supplier, who is the one shown for their group. I'm never told to order part of a match group from a supplier who can deliver none of another part in time.
5. The total is what I'll pay: each line at the price that its quantity earns, plus what each order lacks of its quote's minimum, plus the delivery charge that its goods earn.
6. The plan never costs more than the best complete order from a single supplier. If that can't be settled, I'm told so. Every supplier who could fill the job is compared. No amount of `--within` lifts this, and `--prefer` never has me pay more than such an order that I'd be shown without it.
7. No plan is cheaper than the lowest possible cost that I'm shown.
8. A leftover is what I'll really have spare: all that's delivered, less what's used.
9. A quote with terms never sends me spare packs that don't save me money, at any work limit. Taking any number of them off a line would raise the total.
10. I never order a material that has no needs, or that would arrive after its last deadline.
11. Staying with my usual supplier never costs me more extra than I allowed, and the extra shown is exact. When the report says "Kept with", every purchase order is that supplier's, and nothing is short.
12. Deleting the other suppliers' quotes never gets me a complete order from my usual supplier that `--prefer` should have kept, and didn't. Their listed order is never dearer than that run's plan, at the same work limit, and nor is that of any supplier who might beat the plan.
13. A missing space never quietly splits a match group, unless it was between two digits.

## Other rules
- A delivery on the day of a deadline is in time. Dates aren't compared with today's.
- All that can arrive in time and that rule 4 allows is ordered, whatever it or its quote's terms cost. With a shortage, "cheapest possible" is among the plans that leave as little short.
- Nothing is ordered late to make up a shortage. Later needs of the material are still covered.
- A match group may be spread over one supplier's several quotes. Matching wins over covering: if two suppliers could cover a group together but neither can alone, at most one supplies it, and the rest is a shortage.
- To find who leaves the least of a match group short, each material's missing share is added up, for each supplier who may take the group. Cost breaks a tie.
- "Match groups" lists the groups, and all of each one's materials, in the order that the job first names them. A group with no supplier is shown as "not ordered".
- "Too late for a shortage" names, for each shortage, the earliest quote after its deadline that has a pack of the material left once the plan's orders are taken out. Of two on one day, it takes the first in the job. If the material's match group is ordered, only that supplier's quotes count. While it isn't, any supplier's do.
- A quote has terms if it has a minimum above 0 or any delivery discount, even one that lowers nothing. There's no charge by weight or tax.
- The rows of "Spare packs" are in the order that their lines are printed.
- Stock and discounts belong to one offer. They aren't pooled between pack sizes, or between a supplier's quotes.
- Amounts are shown to six places. Needs and shortages are rounded up, and leftovers down.
- If the plan is already complete and all from the usual supplier, it's kept as it is, for 0.00 more.
- Whether an unfinished search might beat the plan goes by the total that's printed. So staying with a supplier can make the plan provisional, even through that supplier's own search. It can also lower other suppliers' rows, and the usual supplier isn't kept if one of those then turns out cheaper.
- The same job and options always give the same plan.
- A job is refused for an unknown field, a date in the year 0, an offer of an unlisted material or in the wrong kind of unit, a discount that raises the price or the delivery charge, or a material listed twice.
- The digits that a space can tell apart in a name are those of any script.
- So that the arithmetic stays exact, a quantity is at most 100,000,000 and a pack's size 1,000,000, to six places. A price is at most 1,000,000,000, to four places, and a delivery charge, a minimum order or a delivery discount's amounts the same, to two. Waste is at most 1,000%, to two places. A job is also refused if the plan, or a single supplier's order, has more cents or packs than fit in 64 bits, or brings too much of a material to measure, which takes over 10^15 of any unit.
