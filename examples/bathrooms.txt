Purchase order 1: Ashby Tiles, arriving 2027-03-02
  Material     Packs  Pack            Price                      Cost
  Floor tile     278  tile (0.36 m2)  22.90/m2 (list 26.50)  2,291.84
  Tile trim       16  length (2.5 m)  8.40/length              134.40
  Adhesive         9  bag (20 kg)     19.50/bag                175.50
  Delivery                                                      45.00
  Order total                                                2,646.74

Purchase order 2: Crane Wholesale, arriving 2027-03-19
  Material     Packs  Pack         Price           Cost
  Adhesive        36  bag (25 kg)  540.00/tonne  486.00
  Delivery                                       120.00
  Order total                                    606.00

Leftovers
  Material    Needed with waste  Left over
  Floor tile            92.4 m2    7.68 m2
  Tile trim              37.8 m      2.2 m
  Adhesive             1,080 kg       0 kg

Match groups
  Group  Supplier     Materials
  floor  Ashby Tiles  Floor tile, Tile trim

Complete orders from a single supplier
  Supplier      Delivered cost  This plan saves
  Ashby Tiles         3,524.24           271.50
  Brook Supply        3,622.60           369.86

Total delivered cost: 3,252.74
This is the cheapest possible.
