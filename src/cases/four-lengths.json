{"materials": [
  {"name": "Batten", "unit": "m", "needs": [{"quantity": 195, "deadline": "2027-03-06"}]}],
 "quotes": [
  {"supplier": "Ashby", "delivery_date": "2027-03-01", "delivery_charge": 60,
   "delivery_discounts": [{"at_least": 500, "charge": 0}], "offers": [
    {"material": "Batten", "pack": "length", "size": 2.4, "unit": "m", "price": 2.35, "per": "m"},
    {"material": "Batten", "pack": "length", "size": 3, "unit": "m", "price": 2.35, "per": "m"},
    {"material": "Batten", "pack": "length", "size": 3.6, "unit": "m", "price": 2.35, "per": "m"},
    {"material": "Batten", "pack": "length", "size": 4.8, "unit": "m", "price": 2.35, "per": "m"}]}]}
