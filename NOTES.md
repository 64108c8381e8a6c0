# Notes

## Open questions about the spec
None.

## Rules that must always hold
1. I only order whole packs, and never more than a quote has in stock.
2. All that I need, with its waste allowance, arrives by its deadline, or I'm told exactly how much is short and when.
3. I'm never told of a shortage while stock that I could have used is left unbought, or while another supplier could have covered the whole match group. Stock that rule 4 bars isn't stock that I could have used.
4. Materials that have to match come from one supplier. I'm never told to order part of a match group from a supplier who can deliver none of another part in time.
5. The total is what I'll pay: each line at the price that its quantity earns, plus what each order lacks of its quote's minimum, plus the delivery charge that its goods earn.
6. The plan never costs more than the best complete order from a single supplier. If that can't be settled, I'm told so. Every supplier who could fill the job is compared. No amount of `--within` lifts this.
7. No plan is cheaper than the lowest possible cost that I'm shown.
8. A leftover is what I'll really have spare: all that's delivered, less what's used.
9. A match group that one supplier could cover is covered.
10. The supplier shown for a match group is the one on its purchase orders.
11. A quote with terms never sends me spare packs that don't save me money, at any work limit. Taking any number of them off a line would raise the total.
12. I never order a material that has no needs, or that would arrive after its last deadline.
13. Without `--prefer`, a job gets the report that it got before there was that option. One with no terms gets the report that it got before there were terms, as fast. Both give way for a refused name, where a search didn't finish, and between plans of equal cost.
14. Staying with my usual supplier never costs me more extra than I allowed, and the extra shown is exact.
15. When the report says "Kept with", every purchase order is that supplier's, and nothing is short.
16. `--prefer` never has me pay more than a single supplier's complete order that I'd be shown without it.
17. Deleting the other suppliers' quotes never gets me a complete order from my usual supplier that `--prefer` should have kept, and didn't. Their listed order is never dearer than that run's plan, at the same work limit, and nor is that of any supplier who might beat the plan.
18. A missing space never quietly splits a match group, unless it was between two digits.

## Other rules
- A delivery on the day of a deadline is in time. Dates aren't compared with today's, so a quote dated in the past can be ordered from.
- All that can arrive in time and that rule 4 allows is ordered, whatever it costs. With a shortage, "cheapest possible" is among the plans that leave as little short.
- Nothing is ordered late to make up a shortage. Later needs of the material are still covered.
- A match group may be one material or several. Matching wins over covering: if two suppliers could cover a group together but neither can alone, at most one supplies it, and the rest is a shortage.
- If no supplier can cover a match group, it goes to the one who leaves the least short of those who may take it, adding up each material's missing share. Cost breaks a tie.
- A match group may be spread over one supplier's several quotes.
- "Match groups" has a row for each group, in the order that the job first names them. It gives the supplier, or "not ordered", and all of the group's materials in the job's order.
- "Too late for a shortage" names, for each shortage, the earliest quote after its deadline that has a pack of the material left once the plan's orders are taken out. Of two on one day, it takes the first in the job. If the material's match group is ordered, only that supplier's quotes count. While it isn't, any supplier's do.
- An order's goods are what its lines cost, after quantity discounts. It pays the lowest delivery charge that they reach. What's paid up to a minimum doesn't count toward that. There's no charge by weight or tax.
- Terms belong to one quote, and a quote that isn't ordered from costs nothing. A quote has terms if it has a minimum above 0 or any delivery discount, even one that lowers nothing.
- "Spare packs" has a row for each line with spare packs on a quote with terms, in the order printed. Saves is how much the total would rise with all of that line's spare packs off.
- "Cheaper delivery" has a row for each order that hasn't earned its quote's lowest charge. It gives how far the goods are from the nearest discount that would lower the charge, and how much the charge would fall.
- Stock and discounts belong to one offer. They aren't pooled between pack sizes, or between a supplier's quotes.
- More than is needed is bought, or a dearer quote is used, if that lowers the total. Terms never justify a shortage.
- Amounts are shown to six places. Needs and shortages are rounded up, and leftovers down.
- If one supplier's own search doesn't finish and might beat the plan, the plan is printed as provisional, with the most that could be saved. That can happen with as few as two deliveries from one supplier, or with one whose goods come to thousands, and such a plan can really be dearer.
- If the plan is already complete and all from the usual supplier, it's kept as it is, for 0.00 more.
- Whether a plan is provisional goes by the total that's printed. So staying with a supplier can make it provisional, if an unfinished search, even that supplier's own, might beat the higher total.
- "Might beat the plan" goes by that total too. So `--prefer` can lower other suppliers' rows, and the usual supplier isn't kept if one of those then turns out cheaper.
- The same job and options always give the same plan. A first plan is always finished, even past the limit.
- A job is refused for an unknown field, a date in the year 0, an offer of an unlisted material or in the wrong kind of unit, a discount that raises the price or the delivery charge, a material listed twice, or names that differ only in case, spacing or invisible characters. The digits that a space can tell apart are those of any script.
- So that the arithmetic stays exact, a quantity is at most 100,000,000 and a pack's size 1,000,000, to six places. A price is at most 1,000,000,000, to four places, and a delivery charge, a minimum order or a delivery discount's amounts the same, to two. Waste is at most 1,000%, to two places. A job is also refused if the plan, or a single supplier's order, has more cents or packs than fit in 64 bits, or brings too much of a material to measure, which takes over 10^15 of any unit.
