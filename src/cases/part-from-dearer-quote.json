{
  "materials": [
    {"name": "Tile", "unit": "m2", "needs": [{"quantity": 18, "deadline": "2027-03-08"}]},
    {"name": "Adhesive", "unit": "kg", "needs": [{"quantity": 400, "deadline": "2027-03-08"}]}
  ],
  "quotes": [
    {"supplier": "Ashby", "delivery_date": "2027-03-02", "delivery_charge": 60, "delivery_discounts": [{"at_least": 500, "charge": 0}], "offers": [
      {"material": "Tile", "pack": "box", "size": 2, "unit": "m2", "price": 50},
      {"material": "Adhesive", "pack": "bag", "size": 20, "unit": "kg", "price": 21}
    ]},
    {"supplier": "Brook", "delivery_date": "2027-03-03", "delivery_charge": 25, "delivery_discounts": [{"at_least": 250, "charge": 10}, {"at_least": 750, "charge": 0}], "offers": [
      {"material": "Tile", "pack": "box", "size": 2, "unit": "m2", "price": 62},
      {"material": "Adhesive", "pack": "bag", "size": 20, "unit": "kg", "price": 17}
    ]}
  ]
}
