{
  "parent": "Harbor",
  "companies": [
    {"name": "Harbor", "profit": 2500, "classes": [{"issued": 1000}]},
    {"name": "Mills", "profit": 3500, "classes": [{"issued": 1000, "holders": {"Harbor": 1000}}]},
    {"name": "Foods", "profit": -1500, "classes": [{"issued": 1000, "holders": {"Harbor": 1000}}]},
    {"name": "Shops", "profit": -500, "classes": [{"issued": 1000, "holders": {"Harbor": 1000}}]},
    {"name": "Ferries", "profit": 500.01, "classes": [{"issued": 1000}]}
  ]
}
