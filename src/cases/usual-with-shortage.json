{
  "materials": [
    {"name": "Cement", "unit": "kg", "needs": [{"quantity": 500, "deadline": "2027-03-08"}]}
  ],
  "quotes": [
    {"supplier": "Ashby Tiles", "delivery_date": "2027-03-02", "delivery_charge": 20, "offers": [
      {"material": "Cement", "pack": "bag", "size": 25, "unit": "kg", "price": 6, "stock_packs": 12}
    ]},
    {"supplier": "Brook Supply", "delivery_date": "2027-03-04", "delivery_charge": 25, "offers": [
      {"material": "Cement", "pack": "bag", "size": 25, "unit": "kg", "price": 7, "stock_packs": 5}
    ]}
  ]
}
