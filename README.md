# quote-splitter
Compares suppliers' quotes for building materials across pack sizes, quantity discounts and delivery charges, and divides an order among them to reduce its delivered cost. It prints purchase orders, leftovers, any shortages, what each supplier alone would cost, and how far the total could be from the cheapest possible.

## Running it
Building needs Python 3.11 or later and a C compiler. Keep the folder main.foreign beside the program.

    stet build
    tmp/main examples/bathrooms.json
    tmp/main --work-limit 0 - < examples/bathrooms.json

The first run turns [this job](examples/bathrooms.json) into [this report](examples/bathrooms.txt). `--work-limit` is the number of steps to spend searching for splits. The default, 5000000, is about ten seconds' worth, and 30 materials from 20 suppliers typically need about one second. Before that, each supplier is searched alone, for up to the same limit or the default, whichever is higher.

| Exit code | Meaning |
|-|-|
| 0 | Everything is covered. |
| 1 | The plan has shortages. |
| 2 | The job or the command line is wrong. |
| 3 | The search or the output failed. |
| 4 | Everything is covered, but the plan is provisional: one supplier's own search didn't finish, and might beat it by the amount shown. |

## The job file
It's JSON, with a list of `materials` and a list of `quotes`, all in one currency. Fields in brackets are optional.

| In a | Field | Meaning |
|-|-|-|
| material | `name`, `unit` | |
| | `needs` | A list, each with a `quantity` and a `deadline`, such as `"2027-03-08"`. |
| | [`waste_percent`] | Added to each need. |
| | [`match_group`] | A name. The material, and any others in its group, come from one supplier. |
| quote | `supplier`, `delivery_date`, `delivery_charge`, `offers` | One possible delivery. A supplier may give several. |
| offer | `material` | The name of a listed material. |
| | `pack`, `size`, `unit` | The least that's sold, such as a `"box"` of `1.44` `"m2"`. |
| | `price`, [`per`] | The price of a pack, or of one `per` unit, such as `"m2"`. |
| | [`discounts`] | A list, each with `at_least` and a lower `price` for the whole line. `at_least` counts what the price counts: packs, or `per` units. |
| | [`stock_packs`] | The most that can be ordered. |

The units are `each`; `mm`, `cm`, `m`, `inch`, `ft`, `yd`; `m2`, `ft2`, `yd2`; `ml`, `l`, `us_gal`, `m3`, `ft3`, `yd3`; and `g`, `kg`, `tonne`, `lb`, `us_ton`.

## What's proved, checked and tested
Python, in src/splitter, normalizes the quotes with `fractions`, prices candidates with `decimal` and searches, in a sandbox. It returns only counts of packs and lower bounds. Stet works out prices, shortages and leftovers again from those counts.

**Proved:**
- A line gets the lowest price that its quantity earns, and its cost is exact, rounded up to a cent. A plan's total is the sum of its lines and its orders' delivery charges. Converting a pack to the price's unit, and copying quotes into orders, are only tested.
- Every material is accounted for. Given what's due and what arrives, each need is met by its deadline or named as short, and no shortage is overstated. Converting units, adding waste and gathering those amounts are only tested.

**Checked on every run,** with a proof that no plan can skip the check:
- No line orders more than its stock.
- A match group comes from one supplier.
- The plan costs no more than any complete single-supplier order that was found.

Each run also checks that no usable stock is left unbought beside a shortage.

**Only tested:** reading the job, leftovers, the report, and all of the Python. That includes that the single-supplier orders are the best ones, that a match group goes to a supplier who can cover it if there is one, and that no order is cheaper than the bound shown. Those are compared with exhaustive searches of small random jobs.
