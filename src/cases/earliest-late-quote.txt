Purchase order 1: Ashby, arriving 2027-03-02
  Material     Packs  Pack         Price       Cost
  Cement          10  bag (25 kg)  6.00/bag   60.00
  Delivery                                    45.00
  Order total                                105.00

Leftovers
  Material  Needed with waste  Left over
  Cement             1,000 kg       0 kg

Shortages
  Material   Short  Deadline
  Cement    750 kg  2027-03-08

Too late for a shortage
  Material  Deadline    Supplier  Arrives
  Cement    2027-03-08  Crane     2027-03-10

No single supplier can fill the whole job.

Total delivered cost: 105.00, which leaves the shortages above
This is the cheapest possible.
