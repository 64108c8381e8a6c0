Purchase order 1: Ashby, arriving 2027-03-01
  Material     Packs  Pack           Price        Cost
  Tile             7  box (1.44 m2)  30.00/box  210.00
  Delivery                                       10.00
  Order total                                   220.00

Purchase order 2: Brook, arriving 2027-03-02
  Material     Packs  Pack           Price        Cost
  Trim             3  strip (2.5 m)  9.00/strip  27.00
  Delivery                                       12.00
  Order total                                    39.00

Leftovers
  Material  Needed with waste  Left over
  Tile                  10 m2    0.08 m2
  Trim                    6 m      1.5 m

Match groups
  Group      Supplier  Materials
  Plot 1 12  Ashby     Tile
  Plot 11 2  Brook     Trim

No single supplier can fill the whole job.

Total delivered cost: 259.00
This is the cheapest possible.
