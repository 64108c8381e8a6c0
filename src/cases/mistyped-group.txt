Purchase order 1: Ashby, arriving 2027-03-02
  Material     Packs  Pack        Price          Cost
  Tile            50  box (2 m2)  50.00/box  2,500.00
  Delivery                                      45.00
  Order total                                2,545.00

Purchase order 2: Brook, arriving 2027-03-02
  Material     Packs  Pack            Price         Cost
  Trim             4  length (2.5 m)  8.00/length  32.00
  Delivery                                         30.00
  Order total                                      62.00

Leftovers
  Material  Needed with waste  Left over
  Tile                 100 m2       0 m2
  Trim                   10 m        0 m

Match groups
  Group      Supplier  Materials
  main hall  Ashby     Tile
  mian hall  Brook     Trim

Complete orders from a single supplier
  Supplier  Delivered cost  This plan saves
  Ashby           2,625.00            18.00

Total delivered cost: 2,607.00
This is the cheapest possible.
