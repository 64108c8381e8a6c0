{
  "materials": [
    {"name": "Cement", "unit": "kg",
     "needs": [{"quantity": 1000, "deadline": "2027-03-08"}]}
  ],
  "quotes": [
    {"supplier": "Ashby", "delivery_date": "2027-03-02", "delivery_charge": 45, "offers": [
      {"material": "Cement", "pack": "bag", "size": 25, "unit": "kg", "price": 6, "stock_packs": 10}
    ]},
    {"supplier": "Dunn", "delivery_date": "2027-03-15", "delivery_charge": 10, "offers": [
      {"material": "Cement", "pack": "bag", "size": 25, "unit": "kg", "price": 4}
    ]},
    {"supplier": "Eddy", "delivery_date": "2027-03-09", "delivery_charge": 10, "offers": [
      {"material": "Cement", "pack": "bag", "size": 25, "unit": "kg", "price": 4, "stock_packs": 0}
    ]},
    {"supplier": "Crane", "delivery_date": "2027-03-10", "delivery_charge": 60, "offers": [
      {"material": "Cement", "pack": "bag", "size": 25, "unit": "kg", "price": 7, "stock_packs": 1}
    ]},
    {"supplier": "Brook", "delivery_date": "2027-03-10", "delivery_charge": 30, "offers": [
      {"material": "Cement", "pack": "bag", "size": 25, "unit": "kg", "price": 5}
    ]}
  ]
}
