# Reviews

## 2027-01-08, of b2e3270
I found three bugs. I saw no wrong price, shortage or lower bound, and no crash.

### What I tried
- 1,871 small random jobs against my own exhaustive search, with terms, stock, match groups, mixed units, free packs and four work limits. Each ran again with `--prefer`, at the exact allowance or a cent below. All agreed, under README.md's rule for `--prefer`.
- 160 jobs of 4 to 12 weekly deliveries against an exact table. Every total was the cheapest.
- About 3,000 middling jobs and 32 houses, looking for crashes and unfinished searches.
- Up to 250 deliveries from a supplier, 500 suppliers, and a match group of 1,000 materials.
- Odd numbers, dates, names and `--within` amounts, a repeated field, quote or option, an empty, doubled or cut-short job, a link, a folder, a full disk, and the report piped back in.

### Bug 1: "Not kept" is given as final when the usual supplier is within the amount
Save this as usual.json, and run `tmp/main --prefer Ashby --within 9 usual.json`.

```json
{"materials": [
  {"name": "Grout", "unit": "kg", "needs": [{"quantity": 155, "deadline": "2027-03-03"}]},
  {"name": "Batten", "unit": "m", "needs": [{"quantity": 34, "deadline": "2027-03-03"}]}],
 "quotes": [
  {"supplier": "Ashby", "delivery_date": "2027-03-01", "delivery_charge": 60,
   "minimum_order": 500, "delivery_discounts": [{"at_least": 500, "charge": 0}], "offers": [
    {"material": "Grout", "pack": "tub", "size": 5, "unit": "kg", "price": 5.20},
    {"material": "Grout", "pack": "bag", "size": 20, "unit": "kg", "price": 20.19,
     "discounts": [{"at_least": 15, "price": 18.17}]},
    {"material": "Batten", "pack": "short", "size": 2.4, "unit": "m", "price": 6.87},
    {"material": "Batten", "pack": "medium", "size": 3.6, "unit": "m", "price": 10},
    {"material": "Batten", "pack": "long", "size": 4.8, "unit": "m", "price": 12.92}]},
  {"supplier": "Brook", "delivery_date": "2027-03-01", "delivery_charge": 40, "offers": [
    {"material": "Grout", "pack": "tub", "size": 5, "unit": "kg", "price": 9}]},
  {"supplier": "Crane", "delivery_date": "2027-03-01", "delivery_charge": 36, "offers": [
    {"material": "Batten", "pack": "short", "size": 2, "unit": "m", "price": 8}]},
  {"supplier": "Dale", "delivery_date": "2027-03-01", "delivery_charge": 40, "offers": [
    {"material": "Batten", "pack": "short", "size": 2, "unit": "m", "price": 9}]}]}
```

**Right answer:** "Kept with Ashby, for 9.00 more." The plain plan costs 491.00, and only Ashby can fill the job. 22 tubs, 15 bags, 15 short battens and 1 medium come to exactly 500.00, with free delivery. The program finds 500.00 itself if the other quotes are deleted, which is the chore that `--prefer` is meant to replace. It also keeps Ashby with `--work-limit 20000000`.

**What it did:** "Not kept with Ashby.", with orders to Brook and Crane, "This is the cheapest possible." and exit code 0. It lists Ashby at 500.01 "(its best could be as low as 500.00)", but nothing says that "Not kept" is unsettled, or that more work could change it.

This is rare. Where a supplier's search didn't finish, deleting the other quotes gave a cheaper order in 2 of the 31 cases that I tried, by a cent each.

### Bug 2: a long delivery schedule takes minutes, even with `--work-limit 0`
Save `json.dumps(job(1, 250, 1))` as a job. It has one material and one supplier, who can deliver a limited load on each of 250 days.

```python
from datetime import date, timedelta

def job(materials, deliveries, days_apart):
    names = [f"Tile {n}" for n in range(materials)]
    days = [str(date(2027, 3, 1) + timedelta(n * days_apart)) for n in range(deliveries)]
    packs = [("tile", 0.36, 8, 300), ("box", 1.44, 31, 80), ("pallet", 46.08, 960, 2)]
    offers = [
        dict(material=name, pack=pack, size=size, unit="m2", price=price, stock_packs=stock)
        for name in names for pack, size, price, stock in packs
    ]
    return dict(
        materials=[
            dict(name=name, unit="m2", needs=[dict(quantity=50 + n, deadline=day) for day in days])
            for n, name in enumerate(names)
        ],
        quotes=[
            dict(supplier="Ashby", delivery_date=day, delivery_charge=45, minimum_order=100,
                 offers=offers)
            for day in days
        ],
    )
```

**Right answer:** a plan in seconds. README.md says that a hard job can take ten seconds for each supplier, and there are only 750 offers here.

**What it did:** with `--work-limit 0`, on an idle machine, it printed nothing for 196 s, and then a provisional plan. 60 days took 21 s, 120 days took 41 s, and `job(30, 52, 7)`, a year of weekly deliveries, took 76 s. On a busy machine, similar jobs took 213 s for that year from five suppliers, and over 7 minutes, when I stopped it, for the 250 days from three at the default limit. NOTES.md lets a first plan run past the limit, but doesn't warn of minutes.

### Bug 3: `--prefer` keeps a supplier though the plain plan is another's cheaper complete order
In usual.json, add Crane's offer to Brook's quote too, and make Brook's delivery charge 85.01. Without options, the plan is one complete order from Ashby, for 500.00. Now add `--prefer Brook --within 1`.

**Right answer:** "Not kept with Brook.", at 500.00. SPEC.md, README.md and NOTES.md all rule out a plan that's dearer than another supplier's complete order, and the program has found one. It should also list Ashby at 500.00.

**What it did:** "Kept with Brook, for 0.01 more.", at 500.01. It does call that provisional, with exit code 4, but says only that Ashby "might" be cheaper. Both runs list Ashby at 500.01, so the plain report says that an order from Ashby alone saves 0.01 over Ashby alone.

### For the owner to decide
These look deliberate, but could hurt a buyer.
- **Should `--prefer` only work for the cheapest single supplier?** On examples/bathrooms.json, `--prefer "Brook Supply" --within 1000` says "Not kept", with no reason, though Brook is only 369.86 more. The ticket would keep Brook. This is the open question in NOTES.md.
- **May a provisional plan cost more than a single supplier's best order?** SPEC.md says never. Bug 2's `job(30, 12, 7)` costs 484,734.00. With its minimum orders deleted, which can't make any order dearer, the plan costs 484,779.00. The report warns of this, with exit code 4.
- **Is "least short" measured the right way for a match group?** A group needs 100 m2 of tile and 2 m2 of trim. A has all the tile and 1 m2 of trim, and B has 51 m2 of tile and all the trim. It goes to B and leaves 49 m2 short, where A would leave 1 m2, because shares are compared.
- **Should a missing space count as a difference in spacing?** NOTES.md says that names which differ only in spacing are refused. But the match groups "Room 1" and "Room1" are accepted, and go to different suppliers, with exit code 0. Only "Match groups" shows it.
- **Should a quote that's pasted twice be refused?** Its stock counts twice. A need for 10 boxes is called covered by two copies of a quote that has 5.
