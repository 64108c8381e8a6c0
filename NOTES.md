# Notes

## Open questions about the spec
- **What does "needing to match" cover?** It could mean one material, such as one batch of tiles, or several, such as tiles and their trim. A `match_group` does both: all that is in a group, which may be one material, comes from one supplier.
- **What if matching and covering conflict?** Matching wins. If two suppliers could cover a group together but neither can alone, one supplies it and the rest is named as a shortage.
- **What if the work limit and the single-supplier promise conflict?** The promise wins. Each supplier is searched alone first, outside the limit on splits. If even that can't be finished, and might have beaten the plan, there's an error and no plan.
- **How is delivery charged?** As one flat charge for each quote that's ordered from. Free delivery above some spend, charges by weight and tax aren't in the spec, and aren't modeled.

## Rules that must always hold
1. I only order whole packs, and never more than a quote has in stock.
2. All that I need, with its waste allowance, arrives by its deadline, or I'm told exactly how much is short and when.
3. I'm never told of a shortage while stock that I could have used is left unbought.
4. Materials that have to match come from one supplier.
5. The total is what I'll pay: each line at the price that its quantity earns, plus each delivery.
6. The plan never costs more than the best complete order from a single supplier.
7. No plan is cheaper than the lowest possible cost that I'm shown.
