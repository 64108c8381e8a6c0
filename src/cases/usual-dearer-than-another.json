{
  "materials": [
    {"name": "Tile", "unit": "m2", "waste_percent": 10, "match_group": "floor", "needs": [
      {"quantity": 12, "deadline": "2027-03-08"}]},
    {"name": "Adhesive", "unit": "kg", "needs": [{"quantity": 200, "deadline": "2027-03-08"}]}
  ],
  "quotes": [
    {"supplier": "Ashby Tiles", "delivery_date": "2027-03-02", "delivery_charge": 20, "offers": [
      {"material": "Tile", "pack": "box", "size": 1.44, "unit": "m2", "price": 34},
      {"material": "Adhesive", "pack": "bag", "size": 20, "unit": "kg", "price": 12}]},
    {"supplier": "Brook Supply", "delivery_date": "2027-03-04", "delivery_charge": 25, "offers": [
      {"material": "Tile", "pack": "box", "size": 1.5, "unit": "m2", "price": 34},
      {"material": "Adhesive", "pack": "bag", "size": 25, "unit": "kg", "price": 21}]}
  ]
}
