{
  "materials": [
    {"name": "Trim", "unit": "m", "needs": [{"quantity": 10, "deadline": "2027-03-08"}]},
    {"name": "Adhesive", "unit": "kg", "needs": [{"quantity": 400, "deadline": "2027-03-08"}]}
  ],
  "quotes": [
    {"supplier": "Ashby", "delivery_date": "2027-03-02", "delivery_charge": 15, "minimum_order": 120, "offers": [
      {"material": "Trim", "pack": "length", "size": 2.5, "unit": "m", "price": 8},
      {"material": "Adhesive", "pack": "bag", "size": 20, "unit": "kg", "price": 22}
    ]},
    {"supplier": "Brook", "delivery_date": "2027-03-03", "delivery_charge": 20, "offers": [
      {"material": "Adhesive", "pack": "bag", "size": 20, "unit": "kg", "price": 18}
    ]}
  ]
}
