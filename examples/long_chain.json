{
  "parent": "Harbor",
  "companies": [
    {"name": "Harbor", "profit": 500000, "classes": [{"issued": 1000}]},
    {"name": "Mills", "profit": 215000, "classes": [{"issued": 1000, "holders": {"Harbor": 800, "Foods": 200}}]},
    {"name": "Foods", "profit": 86000, "classes": [{"issued": 1000, "holders": {"Mills": 700}}]},
    {"name": "Shops", "profit": -300, "classes": [{"issued": 1000, "holders": {"Foods": 600}}]},
    {"name": "Kiosks", "profit": 1075200, "classes": [{"issued": 1000, "holders": {"Shops": 750}}]}
  ]
}
