{
  "materials": [
    {"name": "Cement", "unit": "kg",
     "needs": [{"quantity": 500, "deadline": "2027-03-08"},
               {"quantity": 250, "deadline": "2027-03-22"}]}
  ],
  "quotes": [
    {"supplier": "Ashby", "delivery_date": "2027-03-02", "delivery_charge": 45, "offers": [
      {"material": "Cement", "pack": "bag", "size": 25, "unit": "kg", "price": 6, "stock_packs": 10}
    ]},
    {"supplier": "Brook", "delivery_date": "2027-03-09", "delivery_charge": 30, "offers": [
      {"material": "Cement", "pack": "bag", "size": 25, "unit": "kg", "price": 5, "stock_packs": 10}
    ]},
    {"supplier": "Crane", "delivery_date": "2027-03-25", "delivery_charge": 60, "offers": [
      {"material": "Cement", "pack": "bag", "size": 25, "unit": "kg", "price": 7}
    ]}
  ]
}
