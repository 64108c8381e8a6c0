{
  "materials": [
    {"name": "Screw", "unit": "each", "needs": [{"quantity": 930, "deadline": "2027-03-08"}]},
    {"name": "Washer", "unit": "each", "needs": [{"quantity": 33, "deadline": "2027-03-08"}]}
  ],
  "quotes": [
    {"supplier": "Ashby", "delivery_date": "2027-03-02", "delivery_charge": 5, "offers": [
      {"material": "Screw", "pack": "loose", "size": 1, "unit": "each", "price": 0.039, "discounts": [{"at_least": 1000, "price": 0.0355}]},
      {"material": "Washer", "pack": "loose", "size": 1, "unit": "each", "price": 0.0125}
    ]}
  ]
}
