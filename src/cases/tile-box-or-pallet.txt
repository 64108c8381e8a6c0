Purchase order 1: Ashby, arriving 2027-03-08
  Material     Packs  Pack            Price                    Cost
  Tile            34  tile (0.36 m2)  22.90/m2 (list 26.50)  280.30
  Delivery                                                    20.00
  Order total                                                300.30

Purchase order 2: Crane, arriving 2027-03-22
  Material     Packs  Pack              Price            Cost
  Tile             1  pallet (21.6 m2)  380.00/pallet  380.00
  Delivery                                              60.00
  Order total                                          440.00

Leftovers
  Material  Needed with waste  Left over
  Tile                  33 m2    0.84 m2

Complete orders from a single supplier
  Supplier  Delivered cost  This plan saves
  Ashby             778.45            38.15
  Brook             863.00           122.70

Total delivered cost: 740.30
This is the cheapest possible.
