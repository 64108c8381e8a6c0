{
  "materials": [
    {"name": "Floor tile", "unit": "m2", "waste_percent": 10, "match_group": "floor",
     "needs": [{"quantity": 84, "deadline": "2027-03-08"}]},
    {"name": "Tile trim", "unit": "m", "waste_percent": 5, "match_group": "floor",
     "needs": [{"quantity": 36, "deadline": "2027-03-08"}]},
    {"name": "Adhesive", "unit": "kg",
     "needs": [{"quantity": 180, "deadline": "2027-03-08"},
               {"quantity": 900, "deadline": "2027-03-22"}]}
  ],
  "quotes": [
    {"supplier": "Ashby Tiles", "delivery_date": "2027-03-02", "delivery_charge": 45, "offers": [
      {"material": "Floor tile", "pack": "tile", "size": 0.36, "unit": "m2",
       "price": 26.50, "per": "m2", "discounts": [{"at_least": 100, "price": 22.90}]},
      {"material": "Tile trim", "pack": "length", "size": 2.5, "unit": "m", "price": 8.40},
      {"material": "Adhesive", "pack": "bag", "size": 20, "unit": "kg", "price": 19.50}
    ]},
    {"supplier": "Brook Supply", "delivery_date": "2027-03-05", "delivery_charge": 60, "offers": [
      {"material": "Floor tile", "pack": "box", "size": 15.5, "unit": "ft2", "price": 37.80},
      {"material": "Tile trim", "pack": "length", "size": 8, "unit": "ft", "price": 6.10},
      {"material": "Adhesive", "pack": "bag", "size": 50, "unit": "lb", "price": 21.00}
    ]},
    {"supplier": "Crane Wholesale", "delivery_date": "2027-03-19", "delivery_charge": 120, "offers": [
      {"material": "Floor tile", "pack": "pallet", "size": 46.08, "unit": "m2", "price": 890},
      {"material": "Adhesive", "pack": "bag", "size": 25, "unit": "kg",
       "price": 540, "per": "tonne", "stock_packs": 40}
    ]}
  ]
}
