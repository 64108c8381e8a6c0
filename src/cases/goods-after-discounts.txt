Purchase order 1: Ashby, arriving 2027-03-02
  Material     Packs  Pack        Price                     Cost
  Tile            10  box (2 m2)  44.00/box (list 52.00)  440.00
  Delivery                        (list 45.00)             30.00
  Order total                                             470.00

Cheaper delivery
  Order  Supplier  Spend more  Saves
  1      Ashby          60.00  15.00

Leftovers
  Material  Needed with waste  Left over
  Tile                  20 m2       0 m2

Complete orders from a single supplier
  Supplier  Delivered cost  This plan saves
  Ashby             470.00             0.00

Total delivered cost: 470.00
This is the cheapest possible.
