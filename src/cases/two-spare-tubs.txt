Purchase order 1: Ashby, arriving 2027-03-02
  Material     Packs  Pack        Price           Cost
  Tile             9  box (2 m2)  50.00/box     450.00
  Grout            5  tub (5 kg)  11.00/tub      55.00
  Delivery                        (list 45.00)    0.00
  Order total                                   505.00

Spare packs
  Order  Material  Pack  Spare  Saves
  1      Grout     tub       2  23.00

Leftovers
  Material  Needed with waste  Left over
  Tile                  18 m2       0 m2
  Grout                 15 kg      10 kg

Complete orders from a single supplier
  Supplier  Delivered cost  This plan saves
  Ashby             505.00             0.00

Total delivered cost: 505.00
This is the cheapest possible.
