Purchase order 1: Ashby, arriving 2027-03-02
  Material     Packs  Pack         Price           Cost
  Adhesive        25  bag (20 kg)  20.00/bag     500.00
  Delivery                         (list 45.00)    0.00
  Order total                                    500.00

Leftovers
  Material  Needed with waste  Left over
  Adhesive             500 kg       0 kg

Complete orders from a single supplier
  Supplier  Delivered cost  This plan saves
  Ashby             500.00             0.00
  Brook             505.00             5.00

Total delivered cost: 500.00
This is the cheapest possible.
