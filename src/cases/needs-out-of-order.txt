Leftovers
  Material  Needed with waste  Left over
  Grout             19.125 kg       0 kg

Shortages
  Material     Short  Deadline
  Grout      13.5 kg  2027-03-08
  Grout     5.625 kg  2027-03-15

No single supplier can fill the whole job.

Total delivered cost: 0.00, which leaves the shortages above
This is the cheapest possible.
