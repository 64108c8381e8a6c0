Purchase order 1: Ashby, arriving 2027-03-01
  Material     Packs  Pack                 Price               Cost
  Gravel          88  bag (25 kg)          1.27/bag          111.76
  Sand             1  load (10 tonne)      448.41/load       448.41
  Batten           3  length (2.4 m)       6.11/length        18.33
  Ballast        168  bag (25 kg)          1.43/bag          240.24
  Board            1  sheet (2.88 m2)      12.44/sheet        12.44
  Board            5  long sheet (32 ft2)  13.29/long sheet   66.45
  Delivery                                                    60.00
  Order total                                                957.63

Purchase order 2: Brook, arriving 2027-03-01
  Material     Packs  Pack           Price        Cost
  Tile             5  box (1.44 m2)  29.00/box  145.00
  Delivery                                        0.00
  Order total                                   145.00

Leftovers
  Material  Needed with waste    Left over
  Gravel             2,200 kg         0 kg
  Tile                   7 m2       0.2 m2
  Sand               4,400 kg     5,600 kg
  Batten                6.3 m        0.9 m
  Ballast            4,200 kg         0 kg
  Board               15.4 m2  2.344486 m2

Complete orders from a single supplier
  Supplier  Delivered cost  This plan saves
  Ashby           1,111.98             9.35

Not kept with Ashby.
Total delivered cost: 1,102.63
This is the cheapest possible.
