Purchase order 1: Ashby, arriving 2027-03-02
  Material     Packs  Pack            Price                       Cost
  Screw        1,000  loose (1 each)  0.0355/loose (list 0.039)  35.50
  Washer          33  loose (1 each)  0.0125/loose                0.42
  Delivery                                                        5.00
  Order total                                                    40.92

Leftovers
  Material  Needed with waste  Left over
  Screw              930 each    70 each
  Washer              33 each     0 each

Complete orders from a single supplier
  Supplier  Delivered cost  This plan saves
  Ashby              40.92             0.00

Total delivered cost: 40.92
This is the cheapest possible.
