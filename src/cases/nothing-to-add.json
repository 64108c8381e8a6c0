{
  "materials": [
    {"name": "Adhesive", "unit": "kg", "needs": [{"quantity": 200, "deadline": "2027-03-22"}]},
    {"name": "Tile", "unit": "m2", "match_group": "hall", "needs": [{"quantity": 4, "deadline": "2027-03-22"}]},
    {"name": "Trim", "unit": "m", "match_group": "hall", "needs": [{"quantity": 5, "deadline": "2027-03-22"}]},
    {"name": "Grout", "unit": "kg", "needs": [{"quantity": 5, "deadline": "2027-03-08"}]},
    {"name": "Spacers", "unit": "each", "needs": []}
  ],
  "quotes": [
    {"supplier": "Brook", "delivery_date": "2027-03-02", "delivery_charge": 10, "offers": [
      {"material": "Tile", "pack": "box", "size": 2, "unit": "m2", "price": 40},
      {"material": "Trim", "pack": "length", "size": 2.5, "unit": "m", "price": 8},
      {"material": "Grout", "pack": "tub", "size": 5, "unit": "kg", "price": 11}
    ]},
    {"supplier": "Crane", "delivery_date": "2027-03-15", "delivery_charge": 45, "delivery_discounts": [{"at_least": 200, "charge": 0}], "offers": [
      {"material": "Adhesive", "pack": "bag", "size": 20, "unit": "kg", "price": 19.5, "stock_packs": 10},
      {"material": "Tile", "pack": "box", "size": 2, "unit": "m2", "price": 90},
      {"material": "Trim", "pack": "length", "size": 2.5, "unit": "m", "price": 7},
      {"material": "Grout", "pack": "tub", "size": 5, "unit": "kg", "price": 9},
      {"material": "Spacers", "pack": "bag", "size": 100, "unit": "each", "price": 6}
    ]}
  ]
}
