{
  "materials": [
    {"name": "Tile", "unit": "m2", "match_group": "hall", "needs": [
      {"quantity": 10, "deadline": "2027-03-06"}]},
    {"name": "Trim", "unit": "m", "match_group": "hall", "needs": [
      {"quantity": 6, "deadline": "2027-03-06"}]}
  ],
  "quotes": [
    {"supplier": "Ashby Tiles", "delivery_date": "2027-03-01", "delivery_charge": 10, "offers": [
      {"material": "Tile", "pack": "box", "size": 1.44, "unit": "m2", "price": 30}]},
    {"supplier": "AshbyTiles", "delivery_date": "2027-03-02", "delivery_charge": 12, "offers": [
      {"material": "Trim", "pack": "strip", "size": 2.5, "unit": "m", "price": 9}]}
  ]
}
