{
  "materials": [
    {"name": "Tile", "unit": "m2", "needs": [{"quantity": 18, "deadline": "2027-03-08"}]},
    {"name": "Grout", "unit": "kg", "needs": [{"quantity": 15, "deadline": "2027-03-08"}]}
  ],
  "quotes": [
    {"supplier": "Ashby", "delivery_date": "2027-03-02", "delivery_charge": 45, "delivery_discounts": [{"at_least": 500, "charge": 0}], "offers": [
      {"material": "Tile", "pack": "box", "size": 2, "unit": "m2", "price": 50},
      {"material": "Grout", "pack": "tub", "size": 5, "unit": "kg", "price": 11}
    ]}
  ]
}
