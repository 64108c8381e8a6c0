{
  "materials": [
    {"name": "Tile", "unit": "m2", "match_group": "main hall",
     "needs": [{"quantity": 100, "deadline": "2027-03-08"}]},
    {"name": "Trim", "unit": "m", "match_group": "mian hall",
     "needs": [{"quantity": 10, "deadline": "2027-03-08"}]}
  ],
  "quotes": [
    {"supplier": "Ashby", "delivery_date": "2027-03-02", "delivery_charge": 45, "offers": [
      {"material": "Tile", "pack": "box", "size": 2, "unit": "m2", "price": 50},
      {"material": "Trim", "pack": "length", "size": 2.5, "unit": "m", "price": 20}
    ]},
    {"supplier": "Brook", "delivery_date": "2027-03-02", "delivery_charge": 30, "offers": [
      {"material": "Trim", "pack": "length", "size": 2.5, "unit": "m", "price": 8}
    ]}
  ]
}
