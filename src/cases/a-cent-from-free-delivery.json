{"materials": [
  {"name": "Grout", "unit": "kg", "needs": [{"quantity": 155, "deadline": "2027-03-03"}]},
  {"name": "Batten", "unit": "m", "needs": [{"quantity": 34, "deadline": "2027-03-03"}]}],
 "quotes": [
  {"supplier": "Ashby", "delivery_date": "2027-03-01", "delivery_charge": 60,
   "minimum_order": 500, "delivery_discounts": [{"at_least": 500, "charge": 0}], "offers": [
    {"material": "Grout", "pack": "tub", "size": 5, "unit": "kg", "price": 5.20},
    {"material": "Grout", "pack": "bag", "size": 20, "unit": "kg", "price": 20.19,
     "discounts": [{"at_least": 15, "price": 18.17}]},
    {"material": "Batten", "pack": "short", "size": 2.4, "unit": "m", "price": 6.87},
    {"material": "Batten", "pack": "medium", "size": 3.6, "unit": "m", "price": 10},
    {"material": "Batten", "pack": "long", "size": 4.8, "unit": "m", "price": 12.92}]},
  {"supplier": "Brook", "delivery_date": "2027-03-01", "delivery_charge": 40, "offers": [
    {"material": "Grout", "pack": "tub", "size": 5, "unit": "kg", "price": 9}]},
  {"supplier": "Crane", "delivery_date": "2027-03-01", "delivery_charge": 36, "offers": [
    {"material": "Batten", "pack": "short", "size": 2, "unit": "m", "price": 8}]},
  {"supplier": "Dale", "delivery_date": "2027-03-01", "delivery_charge": 40, "offers": [
    {"material": "Batten", "pack": "short", "size": 2, "unit": "m", "price": 9}]}]}
