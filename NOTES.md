# Notes

## Open questions about the spec
- **What does "needing to match" cover?** It could mean one material, such as one batch of tiles, or several, such as tiles and their trim. A `match_group` does both: all that is in a group, which may be one material, comes from one supplier.
- **What if matching and covering conflict?** Matching wins. If two suppliers could cover a group together but neither can alone, one supplies it and the rest is named as a shortage.
- **Should match groups be declared?** They're only named on their materials, so a typo such as "mian hall" makes a group of its own, which may go to another supplier with no warning. A list of groups in the job would catch that.
- **Should what can't arrive in time be ordered late?** It isn't, even if a quote misses the deadline by a day, and the report doesn't mention that quote. Later needs of the material are still covered.
- **What if the work limit and the single-supplier promise conflict?** Finding even one supplier's best order can take unbounded work. Each supplier is searched alone first, outside the limit on splits. If even that can't be finished, and might have beaten the plan, the plan is printed as provisional, with the most that could be saved, and exit code 4. That can happen with as few as three deliveries from one supplier, given several deadlines and limited stock. Such a plan can really be dearer: with 40 truckloads to choose from, one was 1.6% above its supplier's best order.
- **Should `--work-limit` also cut short each supplier's own search?** It doesn't, so ten suppliers with four deliveries each can take a minute at a limit of 0. If it did, more plans would be provisional.
- **How is delivery charged?** As one flat charge for each quote that's ordered from. Free delivery above some spend, charges by weight and tax aren't in the spec, and aren't modeled.

## Rules that must always hold
1. I only order whole packs, and never more than a quote has in stock.
2. All that I need, with its waste allowance, arrives by its deadline, or I'm told exactly how much is short and when.
3. I'm never told of a shortage while stock that I could have used is left unbought, or while another supplier could have covered the whole match group. Stock that rule 4 bars isn't stock that I could have used.
4. Materials that have to match come from one supplier. I'm never told to order part of a match group from a supplier who can deliver none of another part in time.
5. The total is what I'll pay: each line at the price that its quantity earns, plus each delivery.
6. The plan never costs more than the best complete order from a single supplier. If that can't be settled, I'm told so. Every supplier who could fill the job is compared.
7. No plan is cheaper than the lowest possible cost that I'm shown.
8. A leftover is what I'll really have spare: all that's delivered, less what's used.

## Other rules
- A delivery on the day of a deadline is in time. Dates aren't compared with today's, so a quote dated in the past can be ordered from.
- All that can arrive in time and that rule 4 allows is ordered, whatever it costs. With a shortage, "cheapest possible" is among the plans that leave as little short.
- If no supplier can cover a match group, it goes to the one who leaves the least short of those who may take it, adding up each material's missing share. Cost breaks a tie.
- A match group may be spread over one supplier's several quotes.
- Stock and discounts belong to one offer. They aren't pooled between pack sizes, or between a supplier's quotes.
- More than is needed is bought if that costs less.
- Amounts are shown to six places. Needs and shortages are rounded up, and leftovers down.
- The same job and work limit always give the same plan. A first plan is always finished, even past the limit.
- A job is refused for an unknown field, a date in the year 0, an offer of an unlisted material or in the wrong kind of unit, a discount that raises the price, a material listed twice, or names that differ only in case, spacing or invisible characters.
- So that the arithmetic stays exact, a quantity is at most 100,000,000 and a pack's size 1,000,000, to six places. A price is at most 1,000,000,000, to four places, and a delivery charge the same, to two. Waste is at most 1,000%, to two places. A job is also refused if the plan, or a single supplier's order, has more cents or packs than fit in 64 bits.
