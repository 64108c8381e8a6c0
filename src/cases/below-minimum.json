{
  "materials": [
    {"name": "Grout", "unit": "kg", "needs": [{"quantity": 10, "deadline": "2027-03-08"}]},
    {"name": "Adhesive", "unit": "kg", "needs": [{"quantity": 200, "deadline": "2027-03-22"}]}
  ],
  "quotes": [
    {"supplier": "Ashby", "delivery_date": "2027-03-02", "delivery_charge": 20, "delivery_discounts": [{"at_least": 120, "charge": 0}], "minimum_order": 150, "offers": [
      {"material": "Grout", "pack": "tub", "size": 5, "unit": "kg", "price": 11, "stock_packs": 6}
    ]},
    {"supplier": "Ashby", "delivery_date": "2027-03-15", "delivery_charge": 20, "delivery_discounts": [{"at_least": 120, "charge": 0}], "minimum_order": 150, "offers": [
      {"material": "Adhesive", "pack": "bag", "size": 20, "unit": "kg", "price": 20, "stock_packs": 8}
    ]}
  ]
}
