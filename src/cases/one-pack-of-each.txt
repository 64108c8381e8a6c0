Purchase order 1: Ashby, arriving 2027-03-02
  Material     Packs  Pack        Price          Cost
  Tile            20  box (2 m2)  50.00/box  1,000.00
  Delivery                                      45.00
  Order total                                1,045.00

Purchase order 2: Ashby, arriving 2027-03-08
  Material     Packs  Pack            Price         Cost
  Trim             2  length (2.5 m)  8.00/length  16.00
  Delivery                                         15.00
  Order total                                      31.00

Leftovers
  Material  Needed with waste  Left over
  Tile                 100 m2       0 m2
  Trim                   10 m        0 m

Match groups
  Group  Supplier  Materials
  hall   Ashby     Tile, Trim

Shortages
  Material  Short  Deadline
  Tile      60 m2  2027-03-08  no one supplier can cover "hall"
  Trim        5 m  2027-03-08  no one supplier can cover "hall"

Too late for a shortage
  Material  Deadline    Supplier  Arrives
  Tile      2027-03-08  Ashby     2027-03-12

No single supplier can fill the whole job.

Total delivered cost: 1,076.00, which leaves the shortages above
This is the cheapest possible.
