{
  "materials": [
    {"name": "Sand", "unit": "tonne", "needs": [{"quantity": 0.2, "deadline": "2027-03-08"}]},
    {"name": "Board", "unit": "m2", "needs": [{"quantity": 9, "deadline": "2027-03-08"}]}
  ],
  "quotes": [
    {"supplier": "Ashby", "delivery_date": "2027-03-02", "delivery_charge": 30, "offers": [
      {"material": "Sand", "pack": "bag", "size": 50, "unit": "lb", "price": 95, "per": "us_ton"},
      {"material": "Board", "pack": "sheet", "size": 32, "unit": "ft2", "price": 4.1, "per": "yd2"}
    ]}
  ]
}
