#!/bin/sh
# Runs the built program, $PROGRAM, on a small job. It starts in an empty folder.
set -eu

cat > job.json <<'END'
{"materials": [{"name": "Sand", "unit": "tonne", "needs": [{"quantity": 1, "deadline": "2027-03-08"}]}],
 "quotes": [{"supplier": "Acme", "delivery_date": "2027-03-08", "delivery_charge": 30, "offers": [
   {"material": "Sand", "pack": "bag", "size": 50, "unit": "lb", "price": 4, "stock_packs": 45}]}]}
END

"$PROGRAM" job.json > out
grep -qx 'Total delivered cost: 210.00' out

code=0
sed 's/45/44/' job.json | "$PROGRAM" - > out || code=$?
test "$code" = 1
grep -q 'Sand  *0.002097 tonne  2027-03-08' out
