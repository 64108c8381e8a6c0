Purchase order 1: Brook, arriving 2027-03-02
  Material     Packs  Pack            Price          Cost
  Tile             2  box (2 m2)      40.00/box     80.00
  Trim             2  length (2.5 m)  8.00/length   16.00
  Grout            1  tub (5 kg)      11.00/tub     11.00
  Delivery                                          10.00
  Order total                                      117.00

Purchase order 2: Crane, arriving 2027-03-15
  Material     Packs  Pack         Price        Cost
  Adhesive        10  bag (20 kg)  19.50/bag  195.00
  Delivery                                     45.00
  Order total                                 240.00

Cheaper delivery
  Order  Supplier  Spend more  Saves
  2      Crane           5.00  45.00

Leftovers
  Material  Needed with waste  Left over
  Adhesive             200 kg       0 kg
  Tile                   4 m2       0 m2
  Trim                    5 m        0 m
  Grout                  5 kg       0 kg
  Spacers              0 each     0 each

Match groups
  Group  Supplier  Materials
  hall   Brook     Tile, Trim

No single supplier can fill the whole job.

Total delivered cost: 357.00
This is the cheapest possible.
