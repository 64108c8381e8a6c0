{
  "materials": [
    {"name": "Tile", "unit": "m2", "needs": [{"quantity": 20, "deadline": "2027-03-08"}]}
  ],
  "quotes": [
    {"supplier": "Ashby", "delivery_date": "2027-03-02", "delivery_charge": 45, "delivery_discounts": [{"at_least": 1000, "charge": 0}, {"at_least": 200, "charge": 30}, {"at_least": 500, "charge": 15}], "offers": [
      {"material": "Tile", "pack": "box", "size": 2, "unit": "m2", "price": 52, "discounts": [{"at_least": 10, "price": 44}]}
    ]}
  ]
}
