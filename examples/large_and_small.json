{
  "parent": "Harbor",
  "companies": [
    {"name": "Harbor", "profit": 1234567890.12, "classes": [{"issued": 1000}]},
    {"name": "Mills", "profit": -12000150.5, "classes": [{"issued": 1000, "holders": {"Harbor": 750}}]},
    {"name": "Ferries", "profit": -400, "classes": [{"issued": 1000, "holders": {"Harbor": 400}}]}
  ]
}
