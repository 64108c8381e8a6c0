Purchase order 1: Ashby, arriving 2027-03-02
  Material     Packs  Pack         Price           Cost
  Tile             9  box (2 m2)   50.00/box     450.00
  Adhesive         3  bag (20 kg)  21.00/bag      63.00
  Delivery                         (list 60.00)    0.00
  Order total                                    513.00

Purchase order 2: Brook, arriving 2027-03-03
  Material     Packs  Pack         Price           Cost
  Adhesive        17  bag (20 kg)  17.00/bag     289.00
  Delivery                         (list 25.00)   10.00
  Order total                                    299.00

Cheaper delivery
  Order  Supplier  Spend more  Saves
  2      Brook         461.00  10.00

Leftovers
  Material  Needed with waste  Left over
  Tile                  18 m2       0 m2
  Adhesive             400 kg       0 kg

Complete orders from a single supplier
  Supplier  Delivered cost  This plan saves
  Ashby             870.00            58.00
  Brook             898.00            86.00

Total delivered cost: 812.00
This is the cheapest possible.
