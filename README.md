# quote-splitter
This command helps someone who buys building materials to decide what to order from whom. You give it the materials that you need, with their deadlines, and your suppliers' quotes. It compares the quotes across pack sizes, discounts and delivery charges, and prints the purchase orders with the lowest delivered cost that it can find. It also says how far that could be from the cheapest possible.

## A first job
You need 10 m2 of tile by March 8, and 20 m2 more by March 22, with 10% added for waste. Ashby sells it by the square meter, Brook by the box and Crane by the pallet. Save this as job.json:

```json
{
  "materials": [
    {"name": "Tile", "unit": "m2", "waste_percent": 10,
     "needs": [{"quantity": 10, "deadline": "2027-03-08"},
               {"quantity": 20, "deadline": "2027-03-22"}]}
  ],
  "quotes": [
    {"supplier": "Ashby", "delivery_date": "2027-03-08", "delivery_charge": 20, "offers": [
      {"material": "Tile", "pack": "tile", "size": 0.36, "unit": "m2",
       "price": 26.50, "per": "m2", "discounts": [{"at_least": 12, "price": 22.90}]}
    ]},
    {"supplier": "Brook", "delivery_date": "2027-03-02", "delivery_charge": 35, "offers": [
      {"material": "Tile", "pack": "box", "size": 1.44, "unit": "m2", "price": 36}
    ]},
    {"supplier": "Crane", "delivery_date": "2027-03-22", "delivery_charge": 60, "offers": [
      {"material": "Tile", "pack": "pallet", "size": 21.6, "unit": "m2", "price": 380}
    ]}
  ]
}
```

Then build the program and run it. Building needs Stet, Python 3.11 or later and a C compiler.

    stet build
    tmp/main job.json

It prints this report:

```text
Purchase order 1: Ashby, arriving 2027-03-08
  Material     Packs  Pack            Price                    Cost
  Tile            34  tile (0.36 m2)  22.90/m2 (list 26.50)  280.30
  Delivery                                                    20.00
  Order total                                                300.30

Purchase order 2: Crane, arriving 2027-03-22
  Material     Packs  Pack              Price            Cost
  Tile             1  pallet (21.6 m2)  380.00/pallet  380.00
  Delivery                                              60.00
  Order total                                          440.00

Leftovers
  Material  Needed with waste  Left over
  Tile                  33 m2    0.84 m2

Complete orders from a single supplier
  Supplier  Delivered cost  This plan saves
  Ashby             778.45            38.15
  Brook             863.00           122.70

Total delivered cost: 740.30
This is the cheapest possible.
```

Crane's pallet is the cheapest tile, but it comes too late for the first deadline, so Ashby covers that one. If a need can't be met in time, the report names the shortage and any quote that's too late for it, and still orders the rest. There's also [a larger job](examples/bathrooms.json), with [its report](examples/bathrooms.txt).

## Running it
    tmp/main [--work-limit STEPS] [--prefer SUPPLIER [--within AMOUNT]] JOB

JOB is the job file, or `-` for standard input. `--work-limit` sets [how long to search](#how-long-it-takes), and `--prefer` lets you [stay with your usual supplier](#staying-with-your-usual-supplier). If you move the program, keep the folder main.foreign beside it.

| Exit code | Meaning |
|-|-|
| 0 | Everything is covered. |
| 1 | The plan has shortages. |
| 2 | The job or the command line is wrong, or main.foreign is missing. |
| 3 | The search gave no answer, or one that failed a check, or the output failed. |
| 4 | Everything is covered, but the plan is provisional: one supplier's own search didn't finish, and might beat it by the amount shown. |
| 101 | The program or its Python crashed. |

## The job file
A job file is JSON, with a list of `materials` and a list of `quotes`, all in one currency. Fields in brackets are optional.

| In a | Field | Meaning |
|-|-|-|
| material | `name`, `unit` | |
| | `needs` | A list, each with a `quantity` and a `deadline`, such as `"2027-03-08"`. |
| | [`waste_percent`] | Added to each need. |
| | [`match_group`] | A name. The material, and any others in its group, come from one supplier. |
| quote | `supplier`, `delivery_date`, `delivery_charge`, `offers` | One possible delivery. A supplier may give several. |
| | [`delivery_discounts`] | A list, in any order, each with `at_least` and a lower `charge`. An order pays the lowest charge that its goods reach. |
| | [`minimum_order`] | If the goods come to less, the difference is paid too. It doesn't count toward a delivery discount. |
| offer | `material` | The name of a listed material. |
| | `pack`, `size`, `unit` | The least that's sold, such as a `"box"` of `1.44` `"m2"`. |
| | `price`, [`per`] | The price of a pack, or of one `per` unit, such as `"m2"`. |
| | [`discounts`] | A list, each with `at_least` and a lower `price` for the whole line. `at_least` counts what the price counts: packs, or `per` units. |
| | [`stock_packs`] | The most that can be ordered. |

The units are `each`; `mm`, `cm`, `m`, `inch`, `ft`, `yd`; `m2`, `ft2`, `yd2`; `ml`, `l`, `us_gal`, `m3`, `ft3`, `yd3`; and `g`, `kg`, `tonne`, `lb`, `us_ton`.

## Terms
A quote's terms are its delivery discounts and its minimum order. They count an order's *goods*, which are what its lines cost after quantity discounts. They aren't pooled between quotes, and an unused quote costs nothing.

To get the lowest total, the plan may buy from a dearer quote, or buy more than is needed. Two sections of the report help with changing an order afterward:
- **Spare packs** lists each line, on a quote with terms, that has packs which could come off without making or enlarging a shortage. Saves is how much the total would *rise* without them all. Each row is for that line alone.
- **Cheaper delivery** lists each order that hasn't earned its quote's lowest charge, with how much more would earn the next lower one, and how much the charge would fall.

## Match groups
A match group can only go to a supplier who could deliver at least one pack of every one of its materials, by that material's last deadline. The packs may be on different quotes, and a material with no needs doesn't count. If there's no such supplier, nothing of the group is ordered, and each of its needs is a shortage.

One pack of each is enough, so a group may still be ordered with most of it short.

A job is refused if two groups, two suppliers or two materials have names that differ only in case, spacing or invisible characters, such as "Room 1" and "Room1". **A space between two digits does count,** so "Plot 1 12", "Plot 11 2" and "Plot 112" are three names.

Groups aren't declared, so any other typo in a name makes a group of its own. To catch that, read "Match groups" in the report, which lists each group with its supplier and materials.

## Staying with your usual supplier
`--prefer SUPPLIER` names your usual supplier, exactly as one of the job's quotes spells it. `--within AMOUNT` is the most extra that you'll pay to stay with them, from 0 to 1000000000, to two places. It needs `--prefer`, and is 0 if left out.

Their complete order, which may use several of their quotes, becomes the plan if it costs at most that much more than the plan without these options, **and no other supplier's complete order is cheaper**. Otherwise the plan stays as it is. No amount lifts that second condition.

One of these lines comes directly above the total:

    Kept with Ashby Tiles, for 271.50 more.
    Not kept with Ashby Tiles.
    Not kept with Ashby Tiles, but its search didn't finish, and it might qualify.

The last means that they'd be kept at the figure after "its best could be as low as" on their row. It doesn't change the exit code.

Every section, and the exit code, describes the plan that's printed. The gap to the cheapest possible includes the extra, but a higher `--work-limit` is only advised if it would be without `--prefer`.

## What's proved, checked and tested
The search is written in Python, and is only tested. It returns just counts of packs, and *lower bounds*, which are costs that no order should be below. The Stet code checks those counts, and works out the prices, shortages and leftovers again. So a plan's arithmetic is proved, but it's only tested that the plan is the cheapest.

These things are **proved** of every plan:
- Each order has its quote's supplier, date, delivery charge and terms, and only that quote's offers. No quote or offer is ordered from twice.
- Each line has the lowest price that its packs earn, and costs exactly what they come to at that price, rounded up to a cent.
- The total is the sum, over the orders, of the goods, what they lack of the minimum, and the lowest delivery charge that they reach.
- Each row of "Spare packs" has the most packs that its line could spare, and exactly what taking them off would add to the total.
- Each need of each material, with its waste, is met by the plan's own orders by its deadline, or is named as short. A shortage is exactly what one of the deadlines lacks.
- A leftover is what's delivered, less what's needed and isn't short. It's never negative, or more than was delivered.
- The supplier named for a match group is the one on all of its purchase orders. A group has one exactly when some of it is ordered.
- The discount found for "Cheaper delivery" is the nearest that lowers the charge, and one is found whenever there is one.

These are **proved** of the command:
- The only report printed is that of such a plan, for the job that was read.
- A job only gets exit code 0 if its report was written, nothing is short, and the plan isn't provisional.
- The usual supplier, and any who might beat the printed plan, has had a [separate run](#how-long-it-takes) if their lower bound is below their listed order.

These are **proved** of `--prefer`:
- The extra is exactly how much the total rose, and is from 0 to the amount of `--within`.
- The line only says "Kept" if every purchase order is that supplier's, and nothing is short.
- The supplier is kept if their listed order adds no more than that amount, and no other listed order is cheaper.
- They're found to be one who "might qualify" exactly when the lower bound on their row would meet both of those conditions. Printing those words is only tested.
- You never pay more than a single supplier's complete order that you'd be shown without the option, in the list or as the plan.
- If they aren't kept, or you leave the option out, the plan isn't changed.

A *listed order* is one under "Complete orders from a single supplier" in the report. It's the best that the searches of that supplier alone found, or the plan itself if that's complete and all theirs. **If its row says "its best could be as low as", a cheaper order may exist.** Then a plan that's marked provisional can cost more than that cheaper order.

These proofs start from the parsed job and options, and end at the plan that's given to the report. They take the table of units' sizes as right. They don't say that a job gets a plan at all.

The next rules are **checked on every run,** with a proof that no plan can skip the check or pass it wrongly. If one fails, no orders are printed, and the exit code is 3.
- No line orders more than its stock.
- Nothing is ordered that has no needs, or that would arrive after its last deadline.
- On a quote with terms, taking off any number of a line's spare packs would raise the total.
- A match group comes from one supplier.
- If any of a match group is ordered, so is some of each of its materials that has needs, by that material's last deadline. So the group only goes to a supplier who has a pack of each in time.
- Stock that could arrive in time for a shortage isn't left unbought, unless its match group is ordered from another supplier, or no supplier may take that group.
- A match group is only left short if no one supplier could cover all of it.
- Every supplier who could fill the whole job is listed, with the total of a real, complete order from that supplier. If any is listed, the plan is complete, and costs no more than any of those totals.

The rest is **only tested:**
- What the report says about the cheapest possible cost is right, for the job and for each supplier. That includes "This is the cheapest possible", that a listed order with no warning on its row is its supplier's cheapest, and whether a plan is called provisional. These rest on Python's lower bounds, and a run only checks that no bound is above its own order's total.
- A supplier who's had a separate run is listed for no more than the plan that you'd get by deleting the other quotes.
- A match group that nobody can cover goes to the supplier who leaves the least short.
- The right quote is named as too late for a shortage, and "Match groups" lists the right groups and materials.
- Every line with spare packs on a quote with terms has a row, and the figures printed under "Cheaper delivery" are right.
- The work limit bounds each search once there's a first plan. Finding that plan has no limit, but its work is tested on long delivery schedules.
- A few hard materials can't use up the work for choosing deliveries.
- A valid job gets a plan, and the checks don't refuse a right answer.
- The job and the options are read correctly, and the units have the right sizes.
- The report's text, its advice to raise the work limit, and exit codes 1 to 4 are right.

The search is compared with exhaustive searches of small random jobs, with and without terms, at several work limits, and of larger ones on one quote, near its free delivery. The small ones without terms are also tried in mixed units, and a separate model reworks every figure in the printed reports of both kinds, with and without `--prefer`. Random jobs with numbers at the input's limits have to pass every check, or be refused as too large.

## Limits
- A quote or an offer that's pasted twice counts its stock twice.
- A curly apostrophe makes another supplier, so "O'Neill" and "O’Neill" are two.
- `"per": "each"` prices one item, not one box. For the price of a box, leave `per` out.
- A quote with a mistyped early year can win, since it seems to be in time.
- A match group that nobody can cover goes to whoever leaves the least short, and that compares shares, not amounts. Half of 2 m2 of trim counts for more than 49 of 100 m2 of tile. One pack in stock can also hide a supplier who's a day late, since only the chosen supplier's quotes are then named as too late.
- At a very low work limit, a quote without terms may send spare packs that cost money.
- A small job's gap to the cheapest possible can pass 16%. Six materials, from four suppliers with terms who each repeat a price list for four weeks, took about a minute with `--prefer`, and ended as provisional with a gap of 23%.

### How long it takes
`--work-limit` is the number of steps to spend searching for splits. The default, 5000000, is about ten seconds' worth, and 30 materials from 20 suppliers typically need a few seconds. Before that, each supplier is searched alone, for up to the same limit or the default, whichever is higher. So a hard job can take ten seconds for each supplier, even with `--work-limit 0`.

A supplier whose quotes have terms gets a share of that: it's divided by the number of suppliers, or by four if there are more. A house of 30 materials, with 5 suppliers quoting 4 deliveries each, all with terms, takes from under a second to about 20 seconds. Its plan is often not shown to be the cheapest, but in our trials the gap was at most 2.5%.

If a supplier's search doesn't finish, and they might beat the plan or are your usual supplier, they then get a *separate run*: the whole search again, on just their quotes, at the same work limit. Each can add about twenty seconds, or ten with `--work-limit 0`. A job with only one supplier is its own separate run.

Each of those searches finishes a first plan, whatever the limit, and that takes time in proportion to the square of a material's offers. With three packs on each quote and `--work-limit 0`, one supplier's 250 daily deliveries take about ten seconds, and so does a year of weekly deliveries of 30 materials. But 500 daily deliveries take half a minute, and 250 from each of three suppliers about a minute. So can a job with tens of thousands of offers, or with many suppliers who need a separate run.

A small job can take a minute too, and end as provisional, if it's near free delivery on two or more quotes whose packs all cost the same per unit. Even a job with one quote can end as provisional, if its goods come to thousands.

## Working on it
[NOTES.md](NOTES.md) has the rules that the program has to keep. In src, main.stet reads the job, request.stet runs the searches, plan.stet and decision.stet check their answers, preference.stet applies `--prefer`, and report.stet writes the report. The Python runs in a sandbox, and [src/splitter/\_\_init\_\_.py](src/splitter/__init__.py) says how to read it.

`stet prove` proves the claims, and `stet test` runs the tests. `stet test --scripts` also tries a house with terms, and that the work limit bounds the search. The scripts in slow/ do both on larger jobs. Each can take over a minute, so `stet test` doesn't run them. After `stet build`, run each by hand, as in `PROGRAM=tmp/main slow/house.py`.
