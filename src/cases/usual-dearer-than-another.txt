Purchase order 1: Ashby Tiles, arriving 2027-03-02
  Material     Packs  Pack         Price        Cost
  Adhesive        10  bag (20 kg)  12.00/bag  120.00
  Delivery                                     20.00
  Order total                                 140.00

Purchase order 2: Brook Supply, arriving 2027-03-04
  Material     Packs  Pack          Price        Cost
  Tile             9  box (1.5 m2)  34.00/box  306.00
  Delivery                                      25.00
  Order total                                  331.00

Leftovers
  Material  Needed with waste  Left over
  Tile                13.2 m2     0.3 m2
  Adhesive             200 kg       0 kg

Match groups
  Group  Supplier      Materials
  floor  Brook Supply  Tile

Complete orders from a single supplier
  Supplier      Delivered cost  This plan saves
  Ashby Tiles           480.00             9.00
  Brook Supply          499.00            28.00

Not kept with Brook Supply.
Total delivered cost: 471.00
This is the cheapest possible.
