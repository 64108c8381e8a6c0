{
  "materials": [
    {"name": "Tile", "unit": "m2", "match_group": "hall",
     "needs": [{"quantity": 100, "deadline": "2027-03-08"}]},
    {"name": "Trim", "unit": "m", "match_group": "hall",
     "needs": [{"quantity": 10, "deadline": "2027-03-08"}]}
  ],
  "quotes": [
    {"supplier": "Ashby", "delivery_date": "2027-03-02", "delivery_charge": 45, "offers": [
      {"material": "Tile", "pack": "box", "size": 2, "unit": "m2", "price": 50, "stock_packs": 20}
    ]},
    {"supplier": "Ashby", "delivery_date": "2027-03-08", "delivery_charge": 15, "offers": [
      {"material": "Trim", "pack": "length", "size": 2.5, "unit": "m", "price": 8, "stock_packs": 2}
    ]},
    {"supplier": "Brook", "delivery_date": "2027-03-02", "delivery_charge": 30, "offers": [
      {"material": "Tile", "pack": "box", "size": 2, "unit": "m2", "price": 50, "stock_packs": 0},
      {"material": "Trim", "pack": "length", "size": 2.5, "unit": "m", "price": 8}
    ]},
    {"supplier": "Crane", "delivery_date": "2027-03-09", "delivery_charge": 20, "offers": [
      {"material": "Tile", "pack": "box", "size": 2, "unit": "m2", "price": 50},
      {"material": "Trim", "pack": "length", "size": 2.5, "unit": "m", "price": 8}
    ]},
    {"supplier": "Ashby", "delivery_date": "2027-03-12", "delivery_charge": 45, "offers": [
      {"material": "Tile", "pack": "box", "size": 2, "unit": "m2", "price": 50}
    ]}
  ]
}
