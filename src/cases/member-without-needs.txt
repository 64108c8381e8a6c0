Purchase order 1: Ashby, arriving 2027-03-02
  Material     Packs  Pack            Price            Cost
  Tile            50  box (2 m2)      50.00/box    2,500.00
  Trim             4  length (2.5 m)  8.00/length     32.00
  Delivery                                            45.00
  Order total                                      2,577.00

Leftovers
  Material  Needed with waste  Left over
  Tile                 100 m2       0 m2
  Trim                   10 m        0 m
  Corner               0 each     0 each

Match groups
  Group  Supplier  Materials
  hall   Ashby     Tile, Trim, Corner

Complete orders from a single supplier
  Supplier  Delivered cost  This plan saves
  Ashby           2,577.00             0.00

Total delivered cost: 2,577.00
This is the cheapest possible.
