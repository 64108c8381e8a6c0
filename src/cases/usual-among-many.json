{
  "materials": [
    {"name": "Gravel", "unit": "kg", "needs": [
      {"quantity": 1100, "deadline": "2027-03-01"}, {"quantity": 1100, "deadline": "2027-03-22"}]},
    {"name": "Tile", "unit": "m2", "needs": [
      {"quantity": 1, "deadline": "2027-03-01"}, {"quantity": 3, "deadline": "2027-03-08"},
      {"quantity": 2, "deadline": "2027-03-15"}, {"quantity": 1, "deadline": "2027-03-22"}]},
    {"name": "Sand", "unit": "kg", "needs": [
      {"quantity": 1100, "deadline": "2027-03-01"}, {"quantity": 1100, "deadline": "2027-03-08"},
      {"quantity": 1100, "deadline": "2027-03-15"}, {"quantity": 1100, "deadline": "2027-03-22"}]},
    {"name": "Batten", "unit": "m", "needs": [{"quantity": 6.3, "deadline": "2027-03-15"}]},
    {"name": "Ballast", "unit": "kg", "needs": [
      {"quantity": 1050, "deadline": "2027-03-01"}, {"quantity": 1050, "deadline": "2027-03-08"},
      {"quantity": 1050, "deadline": "2027-03-15"}, {"quantity": 1050, "deadline": "2027-03-22"}]},
    {"name": "Board", "unit": "m2", "needs": [
      {"quantity": 5.5, "deadline": "2027-03-01"}, {"quantity": 1.1, "deadline": "2027-03-08"},
      {"quantity": 4.4, "deadline": "2027-03-15"}, {"quantity": 4.4, "deadline": "2027-03-22"}]}
  ],
  "quotes": [
    {"supplier": "Ashby", "delivery_date": "2027-03-01", "delivery_charge": 60, "minimum_order": 250, "offers": [
      {"material": "Gravel", "pack": "bag", "size": 25, "unit": "kg", "price": 1.27},
      {"material": "Tile", "pack": "box", "size": 1.44, "unit": "m2", "price": 30.87},
      {"material": "Sand", "pack": "bag", "size": 25, "unit": "kg", "price": 1.08, "stock_packs": 14, "discounts": [{"at_least": 6, "price": 1.03}, {"at_least": 12, "price": 0.97}]},
      {"material": "Sand", "pack": "bulk bag", "size": 850, "unit": "kg", "price": 39.08, "stock_packs": 1},
      {"material": "Sand", "pack": "load", "size": 10, "unit": "tonne", "price": 448.41, "stock_packs": 1},
      {"material": "Batten", "pack": "length", "size": 2.4, "unit": "m", "price": 6.11},
      {"material": "Ballast", "pack": "bag", "size": 25, "unit": "kg", "price": 1.43},
      {"material": "Board", "pack": "sheet", "size": 2.88, "unit": "m2", "price": 12.44, "stock_packs": 1},
      {"material": "Board", "pack": "long sheet", "size": 32, "unit": "ft2", "price": 13.29}]},
    {"supplier": "Ashby", "delivery_date": "2027-03-08", "delivery_charge": 60, "minimum_order": 250, "offers": [
      {"material": "Gravel", "pack": "bag", "size": 25, "unit": "kg", "price": 1.27},
      {"material": "Tile", "pack": "box", "size": 1.44, "unit": "m2", "price": 30.87},
      {"material": "Sand", "pack": "bag", "size": 25, "unit": "kg", "price": 1.08, "stock_packs": 14, "discounts": [{"at_least": 6, "price": 1.03}, {"at_least": 12, "price": 0.97}]},
      {"material": "Sand", "pack": "bulk bag", "size": 850, "unit": "kg", "price": 39.08, "stock_packs": 1},
      {"material": "Sand", "pack": "load", "size": 10, "unit": "tonne", "price": 448.41, "stock_packs": 1},
      {"material": "Batten", "pack": "length", "size": 2.4, "unit": "m", "price": 6.11},
      {"material": "Ballast", "pack": "bag", "size": 25, "unit": "kg", "price": 1.43},
      {"material": "Board", "pack": "sheet", "size": 2.88, "unit": "m2", "price": 12.44, "stock_packs": 1},
      {"material": "Board", "pack": "long sheet", "size": 32, "unit": "ft2", "price": 13.29}]},
    {"supplier": "Ashby", "delivery_date": "2027-03-15", "delivery_charge": 60, "minimum_order": 250, "offers": [
      {"material": "Gravel", "pack": "bag", "size": 25, "unit": "kg", "price": 1.27},
      {"material": "Tile", "pack": "box", "size": 1.44, "unit": "m2", "price": 30.87},
      {"material": "Sand", "pack": "bag", "size": 25, "unit": "kg", "price": 1.08, "stock_packs": 14, "discounts": [{"at_least": 6, "price": 1.03}, {"at_least": 12, "price": 0.97}]},
      {"material": "Sand", "pack": "bulk bag", "size": 850, "unit": "kg", "price": 39.08, "stock_packs": 1},
      {"material": "Sand", "pack": "load", "size": 10, "unit": "tonne", "price": 448.41, "stock_packs": 1},
      {"material": "Batten", "pack": "length", "size": 2.4, "unit": "m", "price": 6.11},
      {"material": "Ballast", "pack": "bag", "size": 25, "unit": "kg", "price": 1.43},
      {"material": "Board", "pack": "sheet", "size": 2.88, "unit": "m2", "price": 12.44, "stock_packs": 1},
      {"material": "Board", "pack": "long sheet", "size": 32, "unit": "ft2", "price": 13.29}]},
    {"supplier": "Ashby", "delivery_date": "2027-03-22", "delivery_charge": 60, "minimum_order": 250, "offers": [
      {"material": "Gravel", "pack": "bag", "size": 25, "unit": "kg", "price": 1.27},
      {"material": "Tile", "pack": "box", "size": 1.44, "unit": "m2", "price": 30.87},
      {"material": "Sand", "pack": "bag", "size": 25, "unit": "kg", "price": 1.08, "stock_packs": 14, "discounts": [{"at_least": 6, "price": 1.03}, {"at_least": 12, "price": 0.97}]},
      {"material": "Sand", "pack": "bulk bag", "size": 850, "unit": "kg", "price": 39.08, "stock_packs": 1},
      {"material": "Sand", "pack": "load", "size": 10, "unit": "tonne", "price": 448.41, "stock_packs": 1},
      {"material": "Batten", "pack": "length", "size": 2.4, "unit": "m", "price": 6.11},
      {"material": "Ballast", "pack": "bag", "size": 25, "unit": "kg", "price": 1.43},
      {"material": "Board", "pack": "sheet", "size": 2.88, "unit": "m2", "price": 12.44, "stock_packs": 1},
      {"material": "Board", "pack": "long sheet", "size": 32, "unit": "ft2", "price": 13.29}]},
    {"supplier": "Brook", "delivery_date": "2027-03-01", "delivery_charge": 0, "offers": [
      {"material": "Tile", "pack": "box", "size": 1.44, "unit": "m2", "price": 29}]},
    {"supplier": "Crane", "delivery_date": "2027-03-01", "delivery_charge": 0, "offers": [
      {"material": "Tile", "pack": "box", "size": 1.44, "unit": "m2", "price": 29.5}]},
    {"supplier": "Dale", "delivery_date": "2027-03-01", "delivery_charge": 0, "offers": [
      {"material": "Tile", "pack": "box", "size": 1.44, "unit": "m2", "price": 30}]}
  ]
}
