{
  "materials": [
    {"name": "Adhesive", "unit": "kg", "needs": [{"quantity": 500, "deadline": "2027-03-08"}]}
  ],
  "quotes": [
    {"supplier": "Ashby", "delivery_date": "2027-03-02", "delivery_charge": 45, "delivery_discounts": [{"at_least": 500, "charge": 0}], "offers": [
      {"material": "Adhesive", "pack": "bag", "size": 20, "unit": "kg", "price": 20}
    ]},
    {"supplier": "Brook", "delivery_date": "2027-03-02", "delivery_charge": 30, "offers": [
      {"material": "Adhesive", "pack": "bag", "size": 20, "unit": "kg", "price": 19}
    ]}
  ]
}
