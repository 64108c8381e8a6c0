# Reviews
Bugs 1 to 5 have since been fixed. Of the questions, the owner has settled the two on `--prefer` and on a missing space, and NOTES.md has those rules.

## 2027-01-08, of b2e3270
I found three bugs. I saw no wrong price, shortage or lower bound, and no crash.

### What I tried
- 1,871 small random jobs against my own exhaustive search, with terms, stock, match groups, mixed units, free packs and four work limits. Each ran again with `--prefer`, at the exact allowance or a cent below. All agreed, under README.md's rule for `--prefer`.
- 160 jobs of 4 to 12 weekly deliveries against an exact table. Every total was the cheapest.
- About 3,000 middling jobs and 32 houses, looking for crashes and unfinished searches.
- Up to 250 deliveries from a supplier, 500 suppliers, and a match group of 1,000 materials.
- Odd numbers, dates, names and `--within` amounts, a repeated field, quote or option, an empty, doubled or cut-short job, a link, a folder, a full disk, and the report piped back in.

### Bug 1: "Not kept" is given as final when the usual supplier is within the amount
Save this as usual.json, and run `tmp/main --prefer Ashby --within 9 usual.json`.

```json
{"materials": [
  {"name": "Grout", "unit": "kg", "needs": [{"quantity": 155, "deadline": "2027-03-03"}]},
  {"name": "Batten", "unit": "m", "needs": [{"quantity": 34, "deadline": "2027-03-03"}]}],
 "quotes": [
  {"supplier": "Ashby", "delivery_date": "2027-03-01", "delivery_charge": 60,
   "minimum_order": 500, "delivery_discounts": [{"at_least": 500, "charge": 0}], "offers": [
    {"material": "Grout", "pack": "tub", "size": 5, "unit": "kg", "price": 5.20},
    {"material": "Grout", "pack": "bag", "size": 20, "unit": "kg", "price": 20.19,
     "discounts": [{"at_least": 15, "price": 18.17}]},
    {"material": "Batten", "pack": "short", "size": 2.4, "unit": "m", "price": 6.87},
    {"material": "Batten", "pack": "medium", "size": 3.6, "unit": "m", "price": 10},
    {"material": "Batten", "pack": "long", "size": 4.8, "unit": "m", "price": 12.92}]},
  {"supplier": "Brook", "delivery_date": "2027-03-01", "delivery_charge": 40, "offers": [
    {"material": "Grout", "pack": "tub", "size": 5, "unit": "kg", "price": 9}]},
  {"supplier": "Crane", "delivery_date": "2027-03-01", "delivery_charge": 36, "offers": [
    {"material": "Batten", "pack": "short", "size": 2, "unit": "m", "price": 8}]},
  {"supplier": "Dale", "delivery_date": "2027-03-01", "delivery_charge": 40, "offers": [
    {"material": "Batten", "pack": "short", "size": 2, "unit": "m", "price": 9}]}]}
```

**Right answer:** "Kept with Ashby, for 9.00 more." The plain plan costs 491.00, and only Ashby can fill the job. 22 tubs, 15 bags, 15 short battens and 1 medium come to exactly 500.00, with free delivery. The program finds 500.00 itself if the other quotes are deleted, which is the chore that `--prefer` is meant to replace. It also keeps Ashby with `--work-limit 20000000`.

**What it did:** "Not kept with Ashby.", with orders to Brook and Crane, "This is the cheapest possible." and exit code 0. It lists Ashby at 500.01 "(its best could be as low as 500.00)", but nothing says that "Not kept" is unsettled, or that more work could change it.

This is rare. Where a supplier's search didn't finish, deleting the other quotes gave a cheaper order in 2 of the 31 cases that I tried, by a cent each.

### Bug 2: a long delivery schedule takes minutes, even with `--work-limit 0`
Save `json.dumps(job(1, 250, 1))` as a job. It has one material and one supplier, who can deliver a limited load on each of 250 days.

```python
from datetime import date, timedelta

def job(materials, deliveries, days_apart):
    names = [f"Tile {n}" for n in range(materials)]
    days = [str(date(2027, 3, 1) + timedelta(n * days_apart)) for n in range(deliveries)]
    packs = [("tile", 0.36, 8, 300), ("box", 1.44, 31, 80), ("pallet", 46.08, 960, 2)]
    offers = [
        dict(material=name, pack=pack, size=size, unit="m2", price=price, stock_packs=stock)
        for name in names for pack, size, price, stock in packs
    ]
    return dict(
        materials=[
            dict(name=name, unit="m2", needs=[dict(quantity=50 + n, deadline=day) for day in days])
            for n, name in enumerate(names)
        ],
        quotes=[
            dict(supplier="Ashby", delivery_date=day, delivery_charge=45, minimum_order=100,
                 offers=offers)
            for day in days
        ],
    )
```

**Right answer:** a plan in seconds. README.md says that a hard job can take ten seconds for each supplier, and there are only 750 offers here.

**What it did:** with `--work-limit 0`, on an idle machine, it printed nothing for 196 s, and then a provisional plan. 60 days took 21 s, 120 days took 41 s, and `job(30, 52, 7)`, a year of weekly deliveries, took 76 s. On a busy machine, similar jobs took 213 s for that year from five suppliers, and over 7 minutes, when I stopped it, for the 250 days from three at the default limit. NOTES.md lets a first plan run past the limit, but doesn't warn of minutes.

### Bug 3: `--prefer` keeps a supplier though the plain plan is another's cheaper complete order
In usual.json, add Crane's offer to Brook's quote too, and make Brook's delivery charge 85.01. Without options, the plan is one complete order from Ashby, for 500.00. Now add `--prefer Brook --within 1`.

**Right answer:** "Not kept with Brook.", at 500.00. SPEC.md, README.md and NOTES.md all rule out a plan that's dearer than another supplier's complete order, and the program has found one. It should also list Ashby at 500.00.

**What it did:** "Kept with Brook, for 0.01 more.", at 500.01. It does call that provisional, with exit code 4, but says only that Ashby "might" be cheaper. Both runs list Ashby at 500.01, so the plain report says that an order from Ashby alone saves 0.01 over Ashby alone.

### For the owner to decide
These look deliberate, but could hurt a buyer.
- **Should `--prefer` only work for the cheapest single supplier?** On examples/bathrooms.json, `--prefer "Brook Supply" --within 1000` says "Not kept", with no reason, though Brook is only 369.86 more. The ticket would keep Brook. This is the open question in NOTES.md.
- **May a provisional plan cost more than a single supplier's best order?** SPEC.md says never. Bug 2's `job(30, 12, 7)` costs 484,734.00. With its minimum orders deleted, which can't make any order dearer, the plan costs 484,779.00. The report warns of this, with exit code 4.
- **Is "least short" measured the right way for a match group?** A group needs 100 m2 of tile and 2 m2 of trim. A has all the tile and 1 m2 of trim, and B has 51 m2 of tile and all the trim. It goes to B and leaves 49 m2 short, where A would leave 1 m2, because shares are compared.
- **Should a missing space count as a difference in spacing?** NOTES.md says that names which differ only in spacing are refused. But the match groups "Room 1" and "Room1" are accepted, and go to different suppliers, with exit code 0. Only "Match groups" shows it.
- **Should a quote that's pasted twice be refused?** Its stock counts twice. A need for 10 boxes is called covered by two copies of a quote that has 5.

## 2027-01-08, second review, of ebdae04
The code is the same as above, and I looked where that review didn't. Its bug 1 is much worse than a cent, and I found one new, milder bug. I saw no wrong price, shortage or lower bound, and no job crashed the program.

### What I tried
- 3,451 middling jobs, each again shuffled and at a lower work limit, and with a quote deleted if nothing was short. No lower bound was above another run's total.
- 4,000 more, half of them with scarce stock and late quotes, and 211 with five suppliers who each repeat a price list for four weeks. I reworked the total, "Shortages", "Too late for a shortage", "Match groups", "Spare packs" and "Cheaper delivery" from the printed orders. All agreed.
- 1,333 jobs without terms, against a build from before there were terms (rule 13). The reports and exit codes were the same, and so was the time.
- 250 jobs near free delivery, each made of up to five unrelated jobs whose exact answers I knew. Many plans weren't the cheapest, but the gap shown always allowed for that. A hard material didn't make an unrelated job beside it dearer.
- 20,000 materials, 90,000 offers, 730 deadlines, 50 discounts on an offer, 3,000 one-off slabs and 20 tied suppliers. None took over 40 s.
- Python files in the working folder, Python's environment variables, the program linked, moved or without main.foreign, 16 runs at once, killing either process, and names in other scripts.

### Bug 4: `--prefer` misses the usual supplier's order by 59.15, and says "Not kept"
This is bug 1 again, but with a miss that a buyer would mind. Save what this prints as weekly.json, and run `tmp/main --prefer Ashby --within 50 weekly.json`.

```python
import json

days = ["2027-03-01", "2027-03-08", "2027-03-15", "2027-03-22"]

def material(name, unit, weekly):
    needs = [dict(quantity=n, deadline=day) for n, day in zip(weekly, days) if n]
    return dict(name=name, unit=unit, needs=needs)

def offer(name, size, unit, price, **more):
    return dict(material=name, pack="pack", size=size, unit=unit, price=price, **more)

def quote(supplier, day, charge, offers, **terms):
    return dict(supplier=supplier, delivery_date=day, delivery_charge=charge, offers=offers, **terms)

materials = [
    material("Gravel", "kg", [1100, 0, 0, 1100]), material("Tile", "m2", [1, 3, 2, 1]),
    material("Sand", "kg", [1100] * 4), material("Batten", "m", [0, 0, 6.3, 0]),
    material("Ballast", "kg", [1050] * 4), material("Board", "m2", [5.5, 1.1, 4.4, 4.4]),
]
discounts = [dict(at_least=6, price=1.03), dict(at_least=12, price=0.97)]
prices = [
    offer("Gravel", 25, "kg", 1.27), offer("Tile", 1.44, "m2", 30.87),
    offer("Sand", 25, "kg", 1.08, stock_packs=14, discounts=discounts),
    offer("Sand", 850, "kg", 39.08, stock_packs=1), offer("Sand", 10, "tonne", 448.41, stock_packs=1),
    offer("Batten", 2.4, "m", 6.11), offer("Ballast", 25, "kg", 1.43),
    offer("Board", 2.88, "m2", 12.44, stock_packs=1), offer("Board", 32, "ft2", 13.29),
]
quotes = [quote("Ashby", day, 60, prices, minimum_order=250) for day in days] + [
    quote(name, days[0], 0, [offer("Tile", 1.44, "m2", 29)]) for name in ["Brook", "Crane", "Dale"]
]
print(json.dumps(dict(materials=materials, quotes=quotes)))
```

**Right answer:** "Kept with Ashby, for 9.35 more." The plain plan costs 1,102.63, and only Ashby can fill the job, for 1,111.98. The program gives just that answer, in under a second, if Dale's quote is deleted, though it's only a copy of Brook's.

**What it did:** after 3 s, "Not kept with Ashby." and "This is the cheapest possible.", with exit code 0. It lists Ashby at 1,171.13 "(its best could be as low as 1,102.63)", and says that the plan saves 68.50.

Such misses aren't rare where weekly deliveries have terms. I took 50 listed orders whose rows showed a gap of over 5.00, and deleted the other suppliers. 19 got cheaper, 9 of them by 16.22 to 95.86.

### Bug 5: one material on one quote takes minutes to settle
Save this as batten.json, and run `tmp/main batten.json`.

```json
{"materials": [
  {"name": "Batten", "unit": "m", "needs": [{"quantity": 195, "deadline": "2027-03-06"}]}],
 "quotes": [
  {"supplier": "Ashby", "delivery_date": "2027-03-01", "delivery_charge": 60,
   "delivery_discounts": [{"at_least": 500, "charge": 0}], "offers": [
    {"material": "Batten", "pack": "length", "size": 2.4, "unit": "m", "price": 2.35, "per": "m"},
    {"material": "Batten", "pack": "length", "size": 3, "unit": "m", "price": 2.35, "per": "m"},
    {"material": "Batten", "pack": "length", "size": 3.6, "unit": "m", "price": 2.35, "per": "m"},
    {"material": "Batten", "pack": "length", "size": 4.8, "unit": "m", "price": 2.35, "per": "m"}]}]}
```

**Right answer:** 500.55 and "This is the cheapest possible.", with exit code 0, in a second or so. Every length costs a multiple of 1.41, and 500.55 is the first multiple that earns free delivery. Paying for delivery costs at least 518.25.

**What it did:** after over 20 s, it printed 500.55 as provisional, with exit code 4, and advised a higher work limit. With `--work-limit 50000000`, it took about two minutes to settle on the same order. Nothing in the report is false, but the job is tiny and ordinary, and NOTES.md only warns of this from three deliveries up. Of my 100 one-quote jobs near free delivery, 10 ended as provisional, and 3 of those were dearer than the best, by up to 0.25.

### For the owner to decide
These look deliberate, but could hurt a buyer.
- **Is the plan for a small house good enough?** README.md's trials had a gap of at most 2.5%. With small quantities and repeated price lists, mine had up to 15.7%. That house cost 1,951.31, but 1,844.58 with three of its five suppliers deleted. A job of eight materials fell from 917.34 to 825.00 in the same way, where ten times the work only reached 908.63. The reports do show the gap, with exit code 0.
- **May a quote without terms send spare packs that cost money?** 5,272 screws are needed. A has 1,868 at 0.039, or 0.0367 from 1,469, and B has boxes of 1,000 at 37.00. Both deliver other things anyway. At `--work-limit 0`, the plan takes 4 boxes and 1,469 loose, though taking 197 off would save 4.31. Rule 11 only covers quotes with terms. I didn't see this at the default limit.
- **Should one pack in stock hide a supplier who's a day late?** A match group needs 100 m2 of tile. A has 1 m2 in time, and B has it all a day late. The plan pays 54.00 for A's one pack, and the report never mentions B, since only A's quotes then count as "Too late for a shortage".
- **Should `"per": "each"` be allowed on a box?** A box of 200 screws at "6.00 each", entered that way, costs 1,200.00, since `each` means a screw.
- **Should a quote that's dated long before the job be queried?** With 2026-04-01 mistyped for 2027-04-01, a late quote wins an order that's due on 2027-03-06, with exit code 0.
- **Should a curly apostrophe make another supplier?** "O'Neill" and "O’Neill" count as two, so a match group on their two quotes is "not ordered", and all short. That report shows neither name.

The first review asks whether a provisional plan may be dearer. The owner accepted such plans in the ticket of 012d9ba.
