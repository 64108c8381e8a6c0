Purchase order 1: Ashby, arriving 2027-03-02
  Material     Packs  Pack            Price          Cost
  Trim             4  length (2.5 m)  8.00/length   32.00
  Adhesive         4  bag (20 kg)     22.00/bag     88.00
  Delivery                                          15.00
  Order total                                      135.00

Purchase order 2: Brook, arriving 2027-03-03
  Material     Packs  Pack         Price        Cost
  Adhesive        16  bag (20 kg)  18.00/bag  288.00
  Delivery                                     20.00
  Order total                                 308.00

Leftovers
  Material  Needed with waste  Left over
  Trim                   10 m        0 m
  Adhesive             400 kg       0 kg

Complete orders from a single supplier
  Supplier  Delivered cost  This plan saves
  Ashby             487.00            44.00

Total delivered cost: 443.00
This is the cheapest possible.
