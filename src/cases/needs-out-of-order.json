{
  "materials": [
    {"name": "Grout", "unit": "kg", "needs": [{"quantity": 5, "deadline": "2027-03-15"}, {"quantity": 8, "deadline": "2027-03-08"}, {"quantity": 4, "deadline": "2027-03-08"}], "waste_percent": 12.5}
  ],
  "quotes": []
}
