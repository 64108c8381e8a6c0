{
  "materials": [
    {"name": "Cement", "unit": "kg", "needs": [{"quantity": 475, "deadline": "2027-03-08"}]},
    {"name": "Board", "unit": "each", "needs": [{"quantity": 10, "deadline": "2027-03-22"}]}
  ],
  "quotes": [
    {"supplier": "Ashby Tiles", "delivery_date": "2027-03-02", "delivery_charge": 45, "delivery_discounts": [{"at_least": 160, "charge": 0}], "offers": [
      {"material": "Cement", "pack": "bag", "size": 25, "unit": "kg", "price": 8}
    ]},
    {"supplier": "Ashby Tiles", "delivery_date": "2027-03-16", "delivery_charge": 15, "offers": [
      {"material": "Board", "pack": "sheet", "size": 1, "unit": "each", "price": 9}
    ]},
    {"supplier": "Brook Supply", "delivery_date": "2027-03-04", "delivery_charge": 10, "offers": [
      {"material": "Cement", "pack": "bag", "size": 25, "unit": "kg", "price": 7.25}
    ]}
  ]
}
