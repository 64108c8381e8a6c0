Purchase order 1: Ashby Tiles, arriving 2027-03-02
  Material     Packs  Pack         Price      Cost
  Cement          12  bag (25 kg)  6.00/bag  72.00
  Delivery                                   20.00
  Order total                                92.00

Purchase order 2: Brook Supply, arriving 2027-03-04
  Material     Packs  Pack         Price      Cost
  Cement           5  bag (25 kg)  7.00/bag  35.00
  Delivery                                   25.00
  Order total                                60.00

Leftovers
  Material  Needed with waste  Left over
  Cement               500 kg       0 kg

Shortages
  Material  Short  Deadline
  Cement    75 kg  2027-03-08

No single supplier can fill the whole job.

Not kept with Ashby Tiles.
Total delivered cost: 152.00, which leaves the shortages above
This is the cheapest possible.
