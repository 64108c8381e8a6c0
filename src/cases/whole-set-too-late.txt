Purchase order 1: Brook, arriving 2027-03-02
  Material     Packs  Pack         Price      Cost
  Cement           4  bag (25 kg)  5.00/bag  20.00
  Delivery                                   30.00
  Order total                                50.00

Leftovers
  Material  Needed with waste  Left over
  Tile                 100 m2       0 m2
  Trim                   10 m        0 m
  Cement               100 kg       0 kg

Match groups
  Group  Supplier     Materials
  hall   not ordered  Tile, Trim

Shortages
  Material   Short  Deadline
  Tile      100 m2  2027-03-08  no one supplier can cover "hall"
  Trim        10 m  2027-03-08  no one supplier can cover "hall"

Too late for a shortage
  Material  Deadline    Supplier  Arrives
  Tile      2027-03-08  Ashby     2027-03-09
  Trim      2027-03-08  Ashby     2027-03-09

No single supplier can fill the whole job.

Total delivered cost: 50.00, which leaves the shortages above
This is the cheapest possible.
