{
  "materials": [
    {"name": "Tile", "unit": "m2", "needs": [{"quantity": 10, "deadline": "2027-03-08"}, {"quantity": 20, "deadline": "2027-03-22"}], "waste_percent": 10}
  ],
  "quotes": [
    {"supplier": "Ashby", "delivery_date": "2027-03-08", "delivery_charge": 20, "offers": [
      {"material": "Tile", "pack": "tile", "size": 0.36, "unit": "m2", "price": 26.5, "per": "m2", "discounts": [{"at_least": 12, "price": 22.9}]}
    ]},
    {"supplier": "Brook", "delivery_date": "2027-03-02", "delivery_charge": 35, "offers": [
      {"material": "Tile", "pack": "box", "size": 1.44, "unit": "m2", "price": 36}
    ]},
    {"supplier": "Crane", "delivery_date": "2027-03-22", "delivery_charge": 60, "offers": [
      {"material": "Tile", "pack": "pallet", "size": 21.6, "unit": "m2", "price": 380}
    ]}
  ]
}
