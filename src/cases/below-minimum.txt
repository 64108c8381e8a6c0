Purchase order 1: Ashby, arriving 2027-03-02
  Material       Packs  Pack        Price               Cost
  Grout              2  tub (5 kg)  11.00/tub          22.00
  Up to minimum                     (minimum 150.00)  128.00
  Delivery                                             20.00
  Order total                                         170.00

Purchase order 2: Ashby, arriving 2027-03-15
  Material     Packs  Pack         Price           Cost
  Adhesive         8  bag (20 kg)  20.00/bag     160.00
  Delivery                         (list 20.00)    0.00
  Order total                                    160.00

Cheaper delivery
  Order  Supplier  Spend more  Saves
  1      Ashby          98.00  20.00

Leftovers
  Material  Needed with waste  Left over
  Grout                 10 kg       0 kg
  Adhesive             200 kg       0 kg

Shortages
  Material  Short  Deadline
  Adhesive  40 kg  2027-03-22

No single supplier can fill the whole job.

Total delivered cost: 330.00, which leaves the shortages above
This is the cheapest possible.
