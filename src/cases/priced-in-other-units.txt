Purchase order 1: Ashby, arriving 2027-03-02
  Material     Packs  Pack            Price           Cost
  Sand             9  bag (50 lb)     95.00/us_ton   21.38
  Board            4  sheet (32 ft2)  4.10/yd2       58.32
  Delivery                                           30.00
  Order total                                       109.70

Leftovers
  Material  Needed with waste       Left over
  Sand              0.2 tonne  0.004116 tonne
  Board                  9 m2     2.891589 m2

Complete orders from a single supplier
  Supplier  Delivered cost  This plan saves
  Ashby             109.70             0.00

Total delivered cost: 109.70
This is the cheapest possible.
