Purchase order 1: Ashby Tiles, arriving 2027-03-02
  Material     Packs  Pack         Price           Cost
  Cement          20  bag (25 kg)  8.00/bag      160.00
  Delivery                         (list 45.00)    0.00
  Order total                                    160.00

Purchase order 2: Ashby Tiles, arriving 2027-03-16
  Material     Packs  Pack            Price         Cost
  Board           10  sheet (1 each)  9.00/sheet   90.00
  Delivery                                         15.00
  Order total                                     105.00

Spare packs
  Order  Material  Pack  Spare  Saves
  1      Cement    bag       1  37.00

Leftovers
  Material  Needed with waste  Left over
  Cement               475 kg      25 kg
  Board               10 each     0 each

Complete orders from a single supplier
  Supplier     Delivered cost  This plan saves
  Ashby Tiles          265.00             0.00

Kept with Ashby Tiles, for 12.25 more.
Total delivered cost: 265.00
This is at most 12.25 above the cheapest possible, which is no less than 252.75.
