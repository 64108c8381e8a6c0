Leftovers
  Material  Needed with waste  Left over
  Tile                 100 m2       0 m2
  Trim                   10 m        0 m

Match groups
  Group  Supplier     Materials
  hall   not ordered  Tile, Trim

Shortages
  Material   Short  Deadline
  Tile      100 m2  2027-03-08  no one supplier can cover "hall"
  Trim        10 m  2027-03-08  no one supplier can cover "hall"

No single supplier can fill the whole job.

Total delivered cost: 0.00, which leaves the shortages above
This is the cheapest possible.
