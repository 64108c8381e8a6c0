Purchase order 1: Ashby Tiles, arriving 2027-03-02
  Material     Packs  Pack           Price        Cost
  Tile            10  box (1.44 m2)  31.00/box  310.00
  Adhesive        10  bag (20 kg)    12.00/bag  120.00
  Delivery                                       20.00
  Order total                                   450.00

Leftovers
  Material  Needed with waste  Left over
  Tile                13.2 m2     1.2 m2
  Adhesive             200 kg       0 kg

Match groups
  Group  Supplier     Materials
  floor  Ashby Tiles  Tile

Complete orders from a single supplier
  Supplier      Delivered cost  This plan saves
  Ashby Tiles           450.00             0.00
  Brook Supply          499.00            49.00

Kept with Ashby Tiles, for 0.00 more.
Total delivered cost: 450.00
This is the cheapest possible.
