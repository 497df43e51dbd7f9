{
  "parent": "Harbor",
  "companies": [
    {"name": "Harbor", "profit": 499880.25, "classes": [{"issued": 1000}]},
    {"name": "Mills", "profit": 215140.6, "classes": [{"issued": 1000, "holders": {"Harbor": 800, "Foods": 200}}]},
    {"name": "Foods", "profit": 85910, "classes": [{"issued": 1000, "holders": {"Mills": 700}}]}
  ]
}
